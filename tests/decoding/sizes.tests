// What `decode` blames when a list, a set, a tuple, a map or a variant has too much or too little.

import json { Json }
import traced

import ../helpers { form, verdict }
import ./fixtures { Items, Post, TagSet, Tags, expect_blamed, post }

data SetPost is Json { tags: TagSet }

const too_many_tags = "p.json:1:9: tags: must have at most 2 items"

test "a list or a set that's too long is blamed as a whole" {
  typed = post(each(`{"tags":["a","b","c"]}`, `{"tags":["a","b","c","d"]}`))
  expect verdict<Post>(typed) == too_many_tags
  expect verdict<SetPost>(typed) == too_many_tags
}

test "so is one that was sorted, added to or split from a text" {
  sorted =
    post(`{"tags":["d","c","b","a"]}`).update("tags", tags => tags.sort_by(tag => tag.text()))
  expect verdict<Post>(sorted) == too_many_tags

  added = post(`{"tags":["a","b","c"]}`).update("tags", tags => {
    traced.list([tags, traced.list([traced.constant_text("new")])]).flatten()
  })

  expect verdict<Post>(added) == too_many_tags

  split = post(`{"tags":"a,b,c,d"}`).update("tags", tags => tags.split(","))
  expect verdict<Post>(split) == too_many_tags
}

type SomeTags = List<Text> where it.size >= 1
data TaggedPost is Json { tags: SomeTags }

test "a list that's left too short is blamed on the text that it was split from" {
  emptied = post(`{"tags":" , "}`).update("tags", tags => {
    tags.split(",").map(tag => tag.trim()).filter(tag => not tag.text().is_empty())
  })

  expect verdict<TaggedPost>(emptied) == "p.json:1:9: tags: must have at least 1 item"
}

data Invitee { name: Text }
data Party is Json { guests: List<Invitee> } where guests.size <= 2, "at most two guests"

test "nobody's row is blamed for a record's limit on its rows" {
  guests = traced.read_csv("g.csv", "name\nDee\nAnn\nCy\nBob\nEve\n")
    .sort_by(row => row.field("name").text())

  expect verdict<Party>(traced.record([("guests", guests)])) == "g.csv:1:1: at most two guests"
}

type Few = List<Text> where 1 <= it.size <= 2, "must be one or two"
type NoTags = List<Text> where it.size <= 0
type SortedTags = List<Text> where it.size <= 2 and it.is_sorted()

test "any limit on a list's size is blamed on all of it, wherever it is" (
  items: Items,
  typed: Text,
) {
  set_time_limit(120s)
  name = each(typed, "", "*", "{typed}[3]")
  list = items.value()
  expect_blamed<Tags>(list, name, list)
  expect_blamed<TagSet>(list, name, list)
  expect_blamed<Few>(list, name, list)
  expect_blamed<NoTags>(list, name, list)
  expect_blamed<SortedTags>(list, name, list)
  expect_blamed<[Text; 2]>(list, name, list)
  expect_blamed<(Text, Text)>(list, name, list)
}

type Counts = Map<Text, Int> where it.size <= 2
type Measure = count(Int) | size(Int, Int)
Measure is Json

test "too many entries in a map or a case are blamed on all of it too" (typed: Text) {
  counts = form(each(`{"a": 1, "b": 2, "c": 3}`, `{"a": 1, "b": 2, "c": 3, "d": 4, "e": 5}`))
  expect_blamed<Counts>(counts, typed, counts)

  size = form(`{"size": [1, 2, 3, 4]}`)
  expect_blamed<Measure>(size, typed, size.field("size"))

  both = form(`{"count": 1, "size": [1, 2]}`)
  expect_blamed<Measure>(both, typed, both)
}
