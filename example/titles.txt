exhibit 1
  title: Statement of Jane Citizen, deckhand

exhibit 2
  title: Maintenance log, May 2024
