// An officer finds how much was really used in a year that has ended. That counts in place of the
// holder's report, which stays as it is.
