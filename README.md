# Recall Queue Console

A trader's console that proposes which loans to recall to cover a sale, losing the least rebate.
