.paper-sheet {
  width: min(62rem, 100vw - 16px);
  max-width: none;
  max-height: calc(100dvh - 24px);
  padding: 16px clamp(0.75rem, 3vw, 28px) 20px;
  background: var(--paper);
  color: var(--ink);
}
.paper-sheet::backdrop { background: #06171bb8; }
.paper-sheet :global([role="tablist"]) { flex-wrap: wrap; row-gap: 0; }
header { display: flex; flex-wrap: nowrap; align-items: center; justify-content: space-between; }
h2 { margin: 0; font-size: 1.5rem; }
header button { flex: none; align-self: start; margin-right: -0.5rem; }
