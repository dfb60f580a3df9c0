test format {
  []                                   => ""
  [:field("guests"), :item(2), :field("name")] => "guests[2].name"
  [:item(0), :field("first name")]     => "[0].first name"
  [:field("prices"), :field("1.5 kg")] => `prices["1.5 kg"]`
  [:field(""), :field("a\nb")]         => `[""]["a\nb"]`
}

test "a path reads back as it was written" (path: List<Step>) { expect parse(format(path)) == path }

test "a name may be quoted when it needn't be" {
  expect parse(`["a"]["b\"]"]`) == [:field("a"), :field(`b"]`)]
}

test "a malformed path is refused" {
  written = each(".a", "a.", "a..b", "a[", "a[]", "a[-1]", "a[1", "a[1]b", "a]", `["a`, `["a"`)
  expect parse(written) is none
}
