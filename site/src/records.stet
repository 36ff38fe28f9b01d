// The best review so far of each night, which is kept in the browser.
import json { Json }
import storage
import ./play/script { Night }
import ./rules/review { Stars }

pub data Best { stars: Stars, percent: Int }
Best is Json

// The keys are the nights' names.
data Records { best: Map<Text, Best> = Map() }
Records is Json

live saved = storage.slot("records", Records {})

pub fn best_of(night: Night) -> Best? { @saved.value.best.get(night.name) }

pub fn enter(night: Night, latest: Best) { @saved.change(it => it.enter(night, latest)) }

fn Records.enter(edit self, night: Night, latest: Best) {
  if @best.get(night.name) is some(best)
      and (best.stars, best.percent) >= (latest.stars, latest.percent) {
    return
  }

  @best[night.name] = latest
}

test "each night keeps its most stars, and then its most words" {
  var kept = Records {}
  for (stars, percent) in [(3, 80), (4, 86), (3, 90), (4, 88), (4, 87)] {
    kept.enter(:opening, Best { stars, percent })
  }

  expect kept.best.get("opening") == Best { stars: 4, percent: 88 } and kept.best.size == 1
}
