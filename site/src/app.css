main { max-width: 82rem; margin-inline: auto; padding: 1.25rem 1.5rem 4rem }

@media (max-width: 40rem) {
  main { padding-inline: 0.75rem }
}

@media print {
  main { padding: 0 }
}
