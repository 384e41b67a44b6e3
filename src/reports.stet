// What a printing changes. The chair sees this before its release, and teachers afterward.
import json { Json }
import ./flow { Obstacle }

pub data Erratum {
  id: Text,
  page: Int,
  paragraph: Int,
  find: Text,
  replace: Text,
  reason: Text,
  obstacle: Obstacle?,
}

// `pages` has all that the plate carries, whether or not they changed.
pub data Plate { number: Int, pages: List<Int> }

pub data Report {
  fitted: List<Erratum> = [],
  waiting: List<Erratum> = [],
  changed_pages: List<Int> = [],
  plates: List<Plate> = [],
}

pub Report is Json
