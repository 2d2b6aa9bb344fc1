/* The combobox adds an empty row to its label, whose gap would lift the field out of line. */
label { row-gap: 0 }
label > :global(input) { margin-top: calc(1.5 * var(--spacing)) }
