.rival { display: grid; gap: 0.375rem }
.rival :global(input) { width: 100% }
