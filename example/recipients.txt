recipient 1
  name: Mei Chen, counsel for the ferry operator
  audience: lawyers

recipient 2
  name: Inquiry website
  audience: public
