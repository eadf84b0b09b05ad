.switches { display: grid; grid-template-columns: repeat(3, auto); justify-content: start; gap: 2px 10px; color: var(--faint-ink); font-size: 0.75rem; }
.switches b { grid-column: 1 / -1; line-height: 1.2; }
label { display: flex; align-items: center; gap: 4px; color: var(--ink); font-size: inherit; font-weight: 400; }
input { margin: 0; }

#call { display: block; }
#call b { float: left; margin-right: 0.5em; }
ul { margin: 0; padding: 0; list-style: none; }
li { margin: 0; }

@container (max-width: 19rem) { /* Layout: three-line-rows */
  .switches { grid-template-columns: auto; row-gap: 6px; }
}
