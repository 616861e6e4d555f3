.help { width: 36rem; }
h2 { padding-bottom: 0.5rem; outline: none; }
ul { padding: 0 0 0.75rem 1.1rem; }

figure {
  display: flex;
  align-items: center;
  justify-content: space-evenly;
  margin: 0.75rem 0;
  padding: 0.7rem 0 0.4rem;
  border-radius: var(--radius);
  background: #f1e9d3;
}

figure > span { display: grid; justify-items: center; gap: 3px; }
.help :global(dl.shortcuts) { display: block; columns: 3; column-gap: 2rem; }
