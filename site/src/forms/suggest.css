span :global(input) { width: 100% }
