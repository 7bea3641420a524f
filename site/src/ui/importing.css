.import-question { width: 48rem; }

/* The list leaves room for the question and its buttons, on a phone too. */
.import-question :global(.revisions) { max-height: clamp(8rem, 100dvh - 29rem, 24rem); }
