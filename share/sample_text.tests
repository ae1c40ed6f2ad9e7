import json

test "the message for a text that's refused gives the limit" {
  expect json.decode<SampleText>(`""`) fails e
    and "{e.reason}".contains("up to {max_length.with_commas()} characters")
}
