// A made-up catalog of Turkish television dramas, and readers who browse it.

import locality { Object, ObjectHeap }
import random

// The catalog has a link for each series, and a series has one to its first season. Each other
// kind of object has the links below. The likeliest comes first, since that settles ties.
type SeasonLink = first_episode | next_season
type EpisodeLink = next_episode | turkish_subtitles | english_subtitles

const titles: List<Text> = [
  "Çalıkuşu", "Aşk-ı Memnu", "Ezel", "Muhteşem Yüzyıl", "Diriliş: Ertuğrul", "Kara Sevda", "Çukur",
  "Yargı", "Şahsiyet", "Leyla ile Mecnun", "Yaprak Dökümü", "Bir Başkadır",
]

const seasons_per_series = 3
const episodes_per_season = 13
const subtitle_size = 120

pub fn build(edit heap: ObjectHeap, series_count: Int) -> Object {
  catalog = heap.allocate(links: series_count, bytes: 0)
  for number in 0..series_count {
    series = heap.allocate_with(links: 1, bytes: titles[number % titles.size])
    heap.set_link(catalog, number, series)
    var seasons: Object? = none
    for _ in 0..seasons_per_series { seasons = add_season(edit heap, seasons) }
    heap.set_link(series, 0, seasons)
  }

  catalog
}

fn add_season(edit heap: ObjectHeap, next: Object?) -> Object {
  var episodes: Object? = none
  for number in 0..episodes_per_season { episodes = add_episode(edit heap, 90 + number, episodes) }
  season = heap.allocate(links: SeasonLink.all.size, bytes: 0)
  heap.set_link(season, Int(SeasonLink.first_episode), episodes)
  heap.set_link(season, Int(SeasonLink.next_season), next)
  season
}

fn add_episode(edit heap: ObjectHeap, minutes: Int, next: Object?) -> Object {
  episode = heap.allocate(links: EpisodeLink.all.size, bytes: 4)
  heap.bytes(episode).store_le32(0, u32(minutes))
  heap.set_link(episode, Int(EpisodeLink.next_episode), next)
  for language in [EpisodeLink.turkish_subtitles, :english_subtitles] {
    subtitles = heap.allocate(links: 0, bytes: subtitle_size)
    heap.set_link(episode, Int(language), subtitles)
  }

  episode
}

// What one reader looks at. A few open the first episode's subtitles as well.
pub data Reader { series: Int, opens_subtitles: Bool }

// Most readers choose one of a few favorites, which are spread through the catalog. Another `taste`
// has other favorites.
pub fn readers(count: Size, series_count: Int, taste: Int, seed: Int) -> List<Reader> {
  var favorites = List.filled_by(series_count, number => number)
  var shuffler = random.new(taste), rng = random.new(seed)
  shuffler.shuffle(edit favorites)
  List.filled_by(count, _ => {
    // The nth favorite is chosen in proportion to about 1 / n.
    place = F64(series_count + 1).pow(rng.float()).to_int_clamped(1, series_count)
    Reader { series: favorites[place - 1], opens_subtitles: rng.chance(0.02) }
  })
}

// Lists every episode of the reader's series, and returns how many minutes they last. The benchmark
// passes its own `step`, to time the same walk without sampling.
pub fn browse_by(
  edit heap: ObjectHeap,
  catalog: Object,
  reader: Reader,
  step: fn(edit ObjectHeap, Object, Int) -> Object?,
) -> Int {
  series = step(edit heap, catalog, reader.series) else panic("the catalog has every series")
  var minutes = 0, seasons = step(edit heap, series, 0)
  while seasons is some(season) {
    var episodes = step(edit heap, season, Int(SeasonLink.first_episode))
    while episodes is some(episode) {
      if minutes == 0 and reader.opens_subtitles {
        _ = step(edit heap, episode, Int(EpisodeLink.english_subtitles))
      }

      minutes += heap.bytes(episode).load_le32(0)
      episodes = step(edit heap, episode, Int(EpisodeLink.next_episode))
    }

    seasons = step(edit heap, season, Int(SeasonLink.next_season))
  }

  minutes
}

pub fn browse(edit heap: ObjectHeap, catalog: Object, reader: Reader) -> Int {
  browse_by(edit heap, catalog, reader, (edit space, object, field) => space.follow(object, field))
}
