import ./language { Percent }
import ./samples { knowing, list, stage, yoruba_language }
import ./story { Story }

fn story_stage(text: Str, stages: [Stage], share: Percent = 10) -> Int? {
  Story(Language { ..yoruba_language(share), stages }, "", text).stage
}

test "a sight word can be read from when it's taught, whole or by its sounds" {
  expect story_stage("ni", [stage("n"), stage("i"), stage("", "ni")]) == 2
  expect story_stage("ni", [stage("n"), stage("", "ni"), stage("i")]) == 2
  expect story_stage("Victor", [stage("i t o r"), stage("", "victor")]) == 2
  expect story_stage("Victor", [stage("i t o r")]) is none
}

test "no story is at stage 0, even if every word may be unreadable" {
  expect story_stage("ọmọ", [stage("a")], share: 100) == 1
  expect story_stage("ọmọ", [], share: 100) is none
}

table Item | sound: Str | sight_word: Str {
  a        | "a"        | ""
  b        | "b"        | ""
  g        | "g"        | ""
  gb       | "gb"       | ""
  i        | "i"        | ""
  n        | "n"        | ""
  low      | "◌̀"        | ""
  ni       | ""         | "ni"
  victor   | ""         | "victor"
}

table DrawnWord | text: Str {
  a             | "a"
  ba            | "ba"
  ba_low        | "bà"
  gba           | "gba"
  igi           | "igi"
  ni            | "ni"
  victor        | "Victor"
}

type DrawnStage = List<Item> where 1 <= it.size <= 3
type DrawnStory = List<DrawnWord> where 1 <= it.size <= 12

// Leaves out what would be listed twice, and any stage that's then empty.
fn language_with(order: [DrawnStage], share: Percent) -> Language {
  var language = yoruba_language(share), listed = Set<Item>()
  for items in order {
    fresh = Set.of(items).difference(listed).keys()
    listed.extend(fresh)
    if not fresh.is_empty() { language.stages.push(stage_with(fresh)) }
  }

  language
}

fn stage_with(items: [Item]) -> Stage {
  stage(items.map(item => item.sound).join(" "), items.map(item => item.sight_word).join(" "))
}

fn story_with(language: Language, words: DrawnStory) -> Story {
  Story(language, "", words.map(word => word.text).join(" "))
}

fn knowing_all(stages: [Stage]) -> Knowledge {
  Knowledge {
    sounds: Set.of(stages.flat_map(each => each.sounds)),
    sight_words: Set.of(stages.flat_map(each => each.sight_words)),
  }
}

test "a story's stage is the first at which a child is ready for it" (
  order: List<DrawnStage>,
  words: DrawnStory,
  share: Percent,
) {
  language = language_with(order, share)
  story = story_with(language, words)
  numbers = List.filled_by(language.stages.size, at => at + 1)
  expect story.stage
    == numbers.first_where(n => knowing_all(language.stages[..n]).is_ready_for(story, share))
}

test "a child wholly knows her stages, and is ready for all of their stories" (
  order: List<DrawnStage>,
  words: DrawnStory,
  share: Percent,
  lacking: DrawnStage,
) {
  language = language_with(order, share)
  knows = knowing_all([stage_with(Item.all.filter(item => not lacking.has(item)))])
  reached = of_child(language.stages, knows)
  for number in 0..=language.stages.size {
    needed = knowing_all(language.stages[..number])
    expect (number <= reached)
      == (knows.sounds.has_all(needed.sounds) and knows.sight_words.has_all(needed.sight_words))
  }

  story = story_with(language, words)
  if story.stage is some(number) and number <= reached { expect knows.is_ready_for(story, share) }
}

test "a letter and a sight word that are spelled alike are learned apart" {
  stages = [stage("a"), stage("", "a")]
  expect of_child(stages, knowing("", "a")) == 0 and of_child(stages, knowing("a")) == 1
  expect of_child(stages, knowing("a", "a")) == 2
}
