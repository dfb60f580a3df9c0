// What `decode` blames when a list has too many items.

import json { Json }
import traced { Value }

import ./helpers { verdict }

type Tags = List<Text> where it.size <= 2
type TagSet = Set<Text> where it.size <= 2
data Post is Json { tags: Tags }
data SetPost is Json { tags: TagSet }

fn post(text: Str) -> Value { traced.read_json("p.json", text) }

const too_many_tags = "p.json:1:9: tags: must have at most 2 items"

test "a list or a set that's too long is blamed as a whole" {
  typed = post(each(`{"tags":["a","b","c"]}`, `{"tags":["a","b","c","d"]}`))
  expect verdict<Post>(typed) == too_many_tags
  expect verdict<SetPost>(typed) == too_many_tags
}

test "so is one that was sorted, added to or split from a text" {
  sorted =
    post(`{"tags":["d","c","b","a"]}`).update("tags", tags => tags.sort_by(tag => tag.text()))
  expect verdict<Post>(sorted) == too_many_tags

  added = post(`{"tags":["a","b","c"]}`).update("tags", tags => {
    traced.list([tags, traced.list([traced.constant_text("new")])]).flatten()
  })

  expect verdict<Post>(added) == too_many_tags

  split = post(`{"tags":"a,b,c,d"}`).update("tags", tags => tags.split(","))
  expect verdict<Post>(split) == too_many_tags
}

test "an item's own error points at that item" {
  expect verdict<Post>(post(`{"tags":["a",7,"c","d"]}`)) == "p.json:1:14: tags[1]: must be a string"
  expect verdict<List<Tags>>(post(`[["a"],["b","c","d","e"]]`))
    == "p.json:1:8: [1]: must have at most 2 items"
}

data Guest { name: Text }
data Party is Json { guests: List<Guest> } where guests.size <= 2, "at most two guests"

test "nobody's row is blamed for a record's limit on its rows" {
  guests = traced.read_csv("g.csv", "name\nDee\nAnn\nCy\nBob\nEve\n")
    .sort_by(row => row.field("name").text())

  expect verdict<Party>(traced.record([("guests", guests)])) == "g.csv:1:1: at most two guests"
}
