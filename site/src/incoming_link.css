.link-question p { padding-top: 0.6rem; color: inherit; }
footer { margin-top: 1rem; }
