import ./helpers { masks, redacted }

test "redacting masks a covered sequence with its zeros, and leaves all else" {
  expect redacted("See No. 1:24-cv-00123-ABC (§ 2), and 98 Crim. 45.")
    == "See No. 1:24-cv-*****-ABC (§ 2), and 98 Crim. 45."
  expect redacted("") == "" and redacted("123") == "123" and redacted("24-123") == "24-*****"
  expect masks("24-cv-[{"0".repeat(100)}123]")
}

test "a mention that shares digits with another is still redacted" {
  expect redacted("9:30 CV 24-777; 24 Cr. 45-2; 3:CV-05-1234")
    == "9:30 CV 24-777; 24 Cr. *****-2; 3:CV-05-1234"
  expect masks("24-24-[123], 30 CV 24-[123], 24-cr-[45]-24-[45]")
}
