ul { display: grid; gap: 8px; padding: 0; list-style: none }
strong { color: #ffb238 }

/* The button takes the focus, and the browser would scroll to it if it weren't always in view. The
   bar reaches over the dialog's padding. */
footer { position: sticky; bottom: -24px; margin: 0 -24px -24px; padding: 10px 24px; background: inherit; border-top: 1px solid #39465a }
