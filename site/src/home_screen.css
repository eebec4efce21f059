.rooms { display: grid; grid-template-columns: repeat(auto-fill, minmax(16rem, 1fr)); gap: 1rem; padding: 0; list-style: none }
.rooms li { display: grid; margin: 0 }

.rooms a {
  display: grid;
  grid-template-rows: auto auto 1fr auto;
  gap: 0.6rem;
  padding: 1rem 1.2rem;
  border-radius: 0.3rem;
  clip-path: polygon(1rem 0, 100% 0, 100% 100%, 0 100%, 0 1.3rem);
  color: #33290f;
  background: #f1dfae;
  text-decoration: none;
  overflow-wrap: anywhere;
  outline-offset: -4px;
}

.rooms a:hover { background: #f6e8c1 }
.rooms h3 { color: inherit; font-size: 1.2rem }
.names { font-size: 0.875rem }
.rooms :is(h3, p) { margin: 0 }
.activity { justify-self: start; padding: 0.1rem 0.7rem; border: 1px solid #b59f63; border-radius: 1rem; font-size: 0.8125rem; font-weight: 600 }
.my-turn { border-color: #1f4e79; color: #fff; background: #1f4e79 }
.columns { margin-top: 1.5rem }
