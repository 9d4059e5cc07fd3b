import ../rules/outlook { review, shortages }

test "every sample is short of madder and sky blue" {
  outlooks = review(sample_order(each(1..5)))
  expect shortages(outlooks).map(it => outlooks[it.color].dye.name).sorted()
    == ["Madder red", "Sky blue"]
}
