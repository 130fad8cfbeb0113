// Times a catalog through its life: it's built as its episodes are broadcast, and then browsed,
// corrected and collected for ten rounds. The answers go to standard output, so that two builds can
// be compared, and the times go to standard error.

import locality { Object, ObjectHeap }
import random { Rng }

type SeriesLink = first_season | cast
type SeasonLink = first_episode | next_season
type EpisodeLink = next_episode | turkish_subtitles | english_subtitles | season

const seasons_per_series = 3
const episodes_per_season = 13
const episodes_per_series = seasons_per_series * episodes_per_season
const cast_size = 8
const rounds = 10
const readers_per_series = 10
const languages = [EpisodeLink.turkish_subtitles, :english_subtitles]
const filler: List<u8> = List.filled_by(256, index => u8(index))

fn main() -> u8 {
  series_count = match Env.args() {
    [] => 50_000
    [text] if text.to_int() is some(count) and count >= 1 => count
    else => {
      Log.line("usage: broadcast [SERIES]")
      return 2
    }
  }

  start = Clock.monotonic()
  var heap = ObjectHeap.new(), rng = random.new(1), favorites = List<Int>()
  var roots = [build(edit heap, edit rng, series_count)]
  Log.line("build {(Clock.monotonic() - start).ms()} ms")
  for round in 0..rounds {
    if round % 3 == 0 {
      favorites = List.filled_by(series_count.ceil_div(50), _ => rng.below(series_count))
    }

    opened = Clock.monotonic()
    var total = 0
    for _ in 0..series_count * readers_per_series {
      number = if rng.below(5) > 0 {
        favorites[rng.below(favorites.size)]
      } else {
        rng.below(series_count)
      }

      total += browse(edit heap, edit rng, roots[0], number)
    }

    browsed = Clock.monotonic()
    for _ in 0..series_count * episodes_per_series * languages.size / 50 {
      replace_subtitles(edit heap, edit rng, roots[0])
    }

    replaced = Clock.monotonic()
    report = heap.collect(edit roots)
    collected = Clock.monotonic()
    Console.print("read {total}, {report}")
    times = [browsed - opened, replaced - browsed, collected - replaced].map(time => time.ms())
    Log.line("browse {times[0]} ms, replace {times[1]} ms, collect {times[2]} ms")
  }

  Log.line("in all {(Clock.monotonic() - start).ms()} ms")
  0
}

// Every series gets its first episode before any gets its second.
fn build(edit heap: ObjectHeap, edit rng: Rng, series_count: Int) -> Object {
  catalog = heap.allocate(links: series_count, bytes: 0)
  actors = List.filled_by((series_count * 2).ceil_div(5), _ => heap.allocate_with(0, filler[..24]))
  var seasons = List<Object>(), episodes = List<Object>()
  for number in 0..series_count {
    series = heap.allocate_with(SeriesLink.all.size, filler[..24])
    heap.set_link(catalog, number, series)
    cast = heap.allocate(links: cast_size, bytes: 0)
    heap.set_link(series, Int(SeriesLink.cast), cast)
    for role in 0..cast_size { heap.set_link(cast, role, rng.choice(actors)) }
    seasons.push(series)
    episodes.push(series)
  }

  for week in 0..episodes_per_series {
    for number in 0..series_count {
      is_premiere = week % episodes_per_season == 0
      if is_premiere {
        season = heap.allocate_with(SeasonLink.all.size, filler[..8])
        field = if week == 0 { Int(SeriesLink.first_season) } else { Int(SeasonLink.next_season) }
        heap.set_link(seasons[number], field, season)
        seasons[number] = season
      }

      episode = heap.allocate_with(EpisodeLink.all.size, filler[week..week + 16])
      heap.set_link(episode, Int(EpisodeLink.season), seasons[number])
      for language in languages { add_subtitles(edit heap, edit rng, episode, language) }
      if is_premiere {
        heap.set_link(seasons[number], Int(SeasonLink.first_episode), episode)
      } else {
        heap.set_link(episodes[number], Int(EpisodeLink.next_episode), episode)
      }

      episodes[number] = episode
    }
  }

  catalog
}

fn add_subtitles(edit heap: ObjectHeap, edit rng: Rng, episode: Object, language: EpisodeLink) {
  size = rng.between(40, 200)
  subtitles = heap.allocate_with(links: 0, bytes: filler[filler.size - size..])
  heap.set_link(episode, Int(language), subtitles)
}

// Half of the readers go all the way, and the others stop at any episode. One in twenty then opens
// that episode's subtitles, or the cast. Returns a sum of what the reader read.
fn browse(edit heap: ObjectHeap, edit rng: Rng, catalog: Object, number: Int) -> Int {
  var left = min(rng.between(1, 2 * episodes_per_series), episodes_per_series)
  series = heap.follow(catalog, number) else panic("the catalog has every series")
  var total = 0, last = series, seasons = heap.follow(series, Int(SeriesLink.first_season))
  while seasons is some(season) {
    var episodes = heap.follow(season, Int(SeasonLink.first_episode))
    while episodes is some(episode) {
      total += sum_of(heap.bytes(episode))
      last = episode
      left -= 1
      if left == 0 { break }
      episodes = heap.follow(episode, Int(EpisodeLink.next_episode))
    }

    if left == 0 { break }
    seasons = heap.follow(season, Int(SeasonLink.next_season))
  }

  match rng.below(40) {
    0 => total + open(edit heap, last, Int(languages[rng.below(languages.size)]))
    1 => {
      cast = heap.follow(series, Int(SeriesLink.cast)) else panic("each series has a cast")
      for role in 0..cast_size { total += open(edit heap, cast, role) }
      total
    }
    else => total
  }
}

fn open(edit heap: ObjectHeap, object: Object, field: Int) -> Int {
  target = heap.follow(object, field) else panic("the link was set")
  sum_of(heap.bytes(target))
}

// Reads the bytes a word at a time, so that the time is the heap's and not this loop's.
fn sum_of(bytes: [u8]) -> Int {
  var total: u64 = 0
  for word in 0..bytes.size / 8 { total ^= bytes.load_le64(word * 8) }
  Int(total >> 48)
}

// An editor isn't a reader, so this takes no samples.
fn replace_subtitles(edit heap: ObjectHeap, edit rng: Rng, catalog: Object) {
  series = child(heap, catalog, rng.below(heap.link_count(catalog)))
  var season = child(heap, series, Int(SeriesLink.first_season))
  for _ in 0..rng.below(seasons_per_series) {
    season = child(heap, season, Int(SeasonLink.next_season))
  }

  var episode = child(heap, season, Int(SeasonLink.first_episode))
  for _ in 0..rng.below(episodes_per_season) {
    episode = child(heap, episode, Int(EpisodeLink.next_episode))
  }

  language = languages[rng.below(languages.size)]
  add_subtitles(edit heap, edit rng, episode, language)
}

fn child(heap: ObjectHeap, object: Object, field: Int) -> Object {
  heap.peek(object, field) else panic("the link was set")
}
