.naming { width: min(28rem, 100vw - 1.5rem); text-align: start }
form { gap: 0.4rem; max-width: none; margin-top: 0.75rem }
footer { border: 0; padding-top: 0 }
input { width: 100% }
.danger { margin: 0; font-size: 0.82rem }
