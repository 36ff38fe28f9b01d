import ../play/syllables { Onset }
import ./measures { decibels_at, decibels_of, test_rate }
import ./signal { Hiss }

fn sung(vowel: Vowel, onset: Onset = :open, delivery: Delivery = :speech) -> List<F64> {
  syllable = Syllable { onset, vowel }
  utterance = Utterance { start: 0, syllable, delivery, pitch: 260.0, voice: Voice { level: 490 } }
  var voice = Throat(test_rate), noise = Hiss(), samples = List<F64>()
  for _ in 0..55 {
    var bus = [0.0; 64], hiss = [0.0; 64]
    for edit sample in hiss { sample = noise.next() }
    voice.add_to(edit bus, hiss, utterance)
    samples.extend(bus)
  }

  samples
}

test "every syllable is played within 2 dB of its modeled level" (
  vowel: Vowel,
  onset: Onset,
  delivery: Delivery,
) {
  modeled = 20.0 * amplitude(490).log10()
  expect decibels_of(sung(vowel, onset: onset, delivery: delivery)).is_near(modeled, 2.0)
}

test "each vowel is strongest around its own resonances" {
  (ah, ee) = (sung(:ah)[1600..1920].list(), sung(:ee)[1600..1920].list())
  expect decibels_at(ah, 1040.0) > decibels_at(ee, 1040.0) + 10.0
  expect decibels_at(ee, 3120.0) > decibels_at(ah, 3120.0) + 10.0
}
