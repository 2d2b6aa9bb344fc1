.empty { margin-top: 1.5rem }
