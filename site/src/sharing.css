blockquote {
  max-height: 40dvh;
  margin: 0.75rem 0;
  padding: 0.6rem 0.75rem;
  border: 1px solid var(--rule);
  border-radius: var(--radius);
  background: #fff;
  color: inherit;
  overflow-y: auto;
  overflow-wrap: anywhere;
  -webkit-user-select: all;
  user-select: all;
}
