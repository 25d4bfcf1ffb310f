test "words are the runs of letters" {
  expect split("") == [] and split(" -(). ") == []
  expect split("ABC") == ["ABC"]
  expect split("-JAK (PLAX)/B") == ["JAK", "PLAX", "B"]
}

test "labels name no case type, and long names stand for codes" {
  expect case_type_for(each("CASE", "DOCKET", "ACTION", "NO", "NUMBER")) is none
  expect case_type_for(each("CV", "CIV", "CIVIL")) == "CV"
  expect case_type_for(each("CR", "CRIM", "CRIMINAL")) == "CR"
  expect case_type_for("MJ") == "MJ"
}
