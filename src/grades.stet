// The marketplace's condition grades, and their translation to an outlet's scale.
import json { Json }
import ./line { Line }

// A higher quality is a better copy.
pub table Grade | quality: Int | label: Str {
  poor          | 1            | "Yıpranmış"
  fair          | 2            | "Orta"
  good          | 3            | "İyi"
  very_good     | 4            | "Çok İyi"
  like_new      | 5            | "Yeni Gibi"
  new           | 6            | "Yeni"
}

pub Grade is Json

// One of an outlet's grades. Its label promises a buyer a copy that's `at_least` this good.
pub data OutletGrade is Json { label: Line, at_least: Grade }

// Returns the best grade on the scale whose promise the copy keeps, or none if it keeps none.
pub fn translate(grade: Grade, scale: [OutletGrade]) -> OutletGrade? {
  claim (result is none) == every step in scale { step.at_least.quality > grade.quality }
  claim if result is some(chosen) {
    scale.has(chosen) and chosen.at_least.quality <= grade.quality
  }

  // Nor is a copy marked down further than the scale makes necessary.
  claim if result is some(chosen) {
    every step in scale {
      not (chosen.at_least.quality < step.at_least.quality <= grade.quality)
    }
  }

  scale.filter(step => step.at_least.quality <= grade.quality).max_by(step => step.at_least.quality)
}
