installment 1
  to: lawyers
  exhibits: 1-2

installment 2
  to: public
  first day: 2024-11-18
  exhibits: 1
