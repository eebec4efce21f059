.pencil {
  width: 32%;
  min-width: 0;
  padding-inline: 0.3rem;
  border: 0;
  border-bottom: 1px dashed var(--input);
  border-radius: 0;
  background: none;
  box-shadow: none;
  font-family: var(--font-heading);
  font-size: 1rem;
  font-style: italic;
}

.pencil::placeholder { opacity: 0.7 }
