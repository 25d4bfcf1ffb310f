# docket

A Stet package that parses, compares and writes court docket numbers, and redacts those of sealed cases.
