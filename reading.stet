// Runs a team of crews through one recording, a block at a time. The crews share each block.
part proofs/reading

import ./blame { Scene }
import ./block { Block, block_size, block_words }
import ./clues { Clues, Labels, most_labels }
import ./detector { Settings }
import ./owners { Marks, losers_are_invented, matches_are_right }
import ./peaks { Words, cell, lane_count, word_size }
import ./plain
import ./recording { Recording, Span, activity_at, samples_in, whole_samples }
import ./rhythms { Layers, Place, Rhythms, Score, are_peaks, has_peak_at, words_of }
import ./scores { Scores, are_plain, invented_by_each }
import ./seating { Crew, are_served, lanes_of, probe_of }

// Returns the scores of the crews' members, in their order.
internal fn play(team: [Crew], recording: Recording, tolerance: Span, watched: [Text]) -> Scores {
  proved require every crew in team { crew.is_ready() }
  proved require can_watch(watched)
  claim never panics
  claim result.are_right(lanes_of(team), [recording], tolerance, watched)

  reach = samples_in(tolerance, recording.sample_rate)
  var crews = copy team, block = Block.new(), layers = Layers.new(recording.samples.size)
  most_rows = team.map(crew => crew.finders.row_count()).max() else 0
  var scratch = List<Words>.filled(most_rows * block_words, [0; lane_count])
  var clues: Clues? = if watched.is_empty() { none } else { Clues.new(recording, watched) }
  spec marks = Marks { positions: recording.marks, reach }
  spec labels = Labels { recording, watched }
  var place: ProofOnly<Place> =
    proof_only(Place { samples: recording.samples, marks, labels, start: 0, marks_behind: 0 })
  while block.advance(recording, reach) {
    invariant place.samples == recording.samples and place.marks == marks and place.start >= 0
    invariant place.labels == labels
    invariant if clues is some(known) {
      known.are_for(labels) and watched.size > 0
    } else {
      watched.is_empty()
    }

    invariant block.is_in(recording, reach)
      and block.end == min(place.start, recording.samples.size)
    invariant block.first_mark == place.marks_behind and crews.size == team.size
    invariant every i, crew in crews { crew.is_at(place) and crew.lanes() == team[i].lanes() }

    if edit clues is some(known) {
      known.read(block, recording, proof_only(marks), proof_only(labels))
    }

    for index, edit crew in crews {
      invariant crews.size == team.size and every i, each in crews {
        each.is_at(if i < index { place.next(block.marks_passed) } else { place })
          and each.lanes() == team[i].lanes()
      }

      read_block(edit crew, block, clues, edit scratch, edit layers, place)
    }

    place = proof_only(place.next(block.marks_passed))
  }

  var scores = List<Score>()
  for index, crew in crews {
    invariant are_plain(scores, lanes_of(team[..index]), [recording], tolerance)

    for done, row in crew.rhythms {
      invariant are_plain(
        scores,
        lanes_of(team[..index]) + crew.rhythms[..done].flat_map(each => each.lanes),
        [recording],
        tolerance,
      )

      more = row.scores(place)
      prove every k, settings in row.lanes {
        more[k].matched == plain.matched(settings, [recording], tolerance)
      } by {
        matches_are_right(marks, settings.steps_in(recording.samples))
      }

      scores.append(more)
    }
  }

  var invented = List<List<Int>>()
  for index, activity in watched {
    invariant invented.size == index and every done in 0..index {
      invented[done] == invented_by_each(watched[done], lanes_of(team), [recording], tolerance)
    }

    counts = invented_by(crews, index, place)
    prove every seat, settings in lanes_of(team) {
      counts[seat] == plain.invented_under(activity, settings, recording, tolerance)
    } by {
      label_has_its_activity(place.scene(), index, settings, tolerance)
    }

    invented.push(counts)
  }

  Scores { totals: scores, invented }
}

pub spec fn can_watch(watched: [Text]) -> Bool {
  watched.size <= most_labels and watched.all_distinct(activity => activity)
}

// Returns each lane's invented steps under the watched activity at this index.
fn invented_by(crews: [Crew], index: Size, place: ProofOnly<Place>) -> List<Int> {
  proved require every crew in crews { crew.is_at(place) }
  proved require 0 < place.samples.size <= place.start and index < place.labels.watched.size
  claim are_counts_of(result, lanes_of(crews), index + 1, place)

  var counts = List<Int>()
  for done, crew in crews {
    for rows, row in crew.rhythms {
      invariant are_counts_of(
        counts,
        lanes_of(crews[..done]) + crew.rhythms[..rows].flat_map(each => each.lanes),
        index + 1,
        place,
      )

      counts.extend(row.invented(index, place))
    }
  }

  counts
}

fn read_block(
  edit crew: Crew,
  block: Block,
  clues: Clues?,
  edit scratch: [Words],
  edit layers: Layers,
  place: ProofOnly<Place>,
) {
  proved require crew.is_at(place)
    and place.is_start_of(block)
    and block.size > 0
    and block.has_changes(place.samples)
  proved require place.has_clues(block, clues)
  proved require crew.finders.row_count() * block_words <= scratch.size
  proved require layers.has_room(block.size.ceil_div(word_size))
  spec next = place.next(block.marks_passed)
  claim never panics
  claim crew.finders.row_count() == (old crew).finders.row_count()
  claim every words: Size { layers.has_room(words) == (old layers).has_room(words) }
  claim crew.is_at(next)
  claim crew.lanes() == (old crew).lanes()

  (words, rows) = (block.size.ceil_div(word_size), crew.finders.row_count())
  edit found = scratch[..words * rows]

  crew.finders.find(block.changes[..words * word_size], edit found)
  prove every row in crew.rhythms {
    every k in 0..row.lanes.size {
      probe_of(row, k, place).is_found(found, rows, row.row, words)
        and crew.finders.follows(row.row, probe_of(row, k, place).after(words * word_size))
    }
  }

  spec uncut = found
  keep_first(edit found, rows, block.size)
  prove every row in crew.rhythms {
    row.can_hear(found, rows, place) and are_served(row, crew.finders, next)
  } by {
    prove every k, settings in row.lanes {
      are_peaks(words_of(found, rows, row.row, row.finders[k]), settings, place)
    } by {
      lane_hears_peaks(row, k, place, block.size, found, uncut, rows)
    }
  }

  for edit row in crew.rhythms { row.read(block, clues, found, rows, edit layers, place) }
}

// A recording may end partway through a word.
fn keep_first(edit found: [Words], row_count: Size, samples: Size) {
  proved require samples > 0 and found.size == samples.ceil_div(word_size) * row_count
  claim is_cut_short(found, old found, row_count, samples)

  if samples % word_size == 0 { return }
  mask = u16((1 << (samples % word_size)) - 1)
  last_word = found.size - row_count
  for at in last_word..found.size {
    invariant found.size == (old found).size and every i in 0..found.size {
      every k in 0..lane_count {
        found[i][k]
          == if last_word <= i < at { (old found)[i][k] & mask } else { (old found)[i][k] }
      }
    }

    for k in 0..lane_count { found[at][k] &= mask }
  }

  prove every row in 0..row_count {
    every word in 0..samples / word_size + 1 {
      every k in 0..lane_count {
        was = cell(old found, row_count, word, row)[k]
        cell(found, row_count, word, row)[k]
          == if word == samples / word_size { was & mask } else { was }
      }
    }
  }
}
