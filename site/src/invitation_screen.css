.invitation {
  display: grid;
  justify-items: center;
  gap: 1rem;
  width: 100%;
  max-width: 32rem;
  margin: 2rem auto;
  padding: 2.5rem 1.5rem;
  border-radius: 0.4rem;
  clip-path: polygon(1.8rem 0, 100% 0, 100% 100%, 0 100%, 0 2.4rem);
  color: #33290f;
  background: #f1dfae;
  text-align: center;
}

.invitation :is(h1, p:not(.alert)) { margin: 0; color: inherit; overflow-wrap: anywhere }
h1 { font-size: 2.4rem }
button, .button { min-height: 2.75rem; padding-inline: 2rem }
