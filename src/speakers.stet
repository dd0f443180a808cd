// Who takes part in an interview, from its [fonte] and [repórter] marks, and whom a label means.
import ./names { Bearing, Name }
import ./words { Word }

// Sources are numbered from 0, in the order of their marks.
pub type Speaker = reporter | source(Size) | unknown

// Each item has one person's names.
pub type Cast { reporters: List<List<Name>>, pub readonly sources: List<List<Name>> }

// Each item has the names from one mark. With no reporter, they're all one source's.
pub fn Cast.new(take reporters: List<List<Name>>, take sources: List<List<Name>>) -> Cast {
  if reporters.is_empty() and sources.size > 1 {
    Cast { reporters, sources: [sources.flatten()] }
  } else {
    Cast { reporters, sources }
  }
}

// Only notes that name a reporter are a transcript, and tell their speakers apart.
pub fn Cast.is_transcript(self) -> Bool { not @reporters.is_empty() }

pub fn Cast.has_several_sources(self) -> Bool { @sources.size > 1 }

pub fn Cast.names_of(self, sources: [Size]) -> List<Name> {
  sources.flat_map(source => @sources[source])
}

pub fn Cast.sources_where(self, is_wanted: fn(Size) -> Bool) -> List<Size> {
  var found = List<Size>()
  for source in 0..@sources.size {
    if is_wanted(source) { found.push(source) }
  }

  found
}

// A label such as "R:" doesn't say which source it means.
pub fn Cast.speaker_by_role(self, key: Str) -> Speaker? {
  match key {
    "p" | "pergunta" | "q" | "question" => :reporter
    "reporter" if @is_transcript() => :reporter
    "r" | "resposta" | "a" | "answer" => if @has_several_sources() { :unknown } else { :source(0) }
    else => none
  }
}

data Fit { speaker: Speaker, bearing: Bearing }

// Returns each speaker whose mark has all of `said`, and how closely those words bear on them.
fn Cast.fits(self, text: Str, said: [Word]) -> List<Fit> {
  var found = List<Fit>()
  for source, given in @sources {
    bearing = names.bearing_of(text, said, given) else continue
    found.push(Fit { speaker: :source(source), bearing })
  }

  for given in @reporters {
    bearing = names.bearing_of(text, said, given) else continue
    found.push(Fit { speaker: :reporter, bearing })
  }

  found
}

// "João" means João, and not the source whose mark has "assessora de João Pires".
fn Fit.may_be_meant(self) -> Bool { @bearing is not :describes }

// Whose label some words make.
pub type Owner =
  // They're a role, or identify a speaker, who's unknown if they may mean another.
  | named(Speaker)
  | stranger  // They only look like a name, as "Falante 2" does.

pub fn Owner.speaker(self) -> Speaker {
  if self is :named(speaker) { speaker } else { :unknown }
}

// The most words in a stranger's label, unless they're all from one speaker's mark.
const longest_stranger_label = 3

// Returns none if `name` makes no label. If `is_queried`, it has a "?", and so identifies nobody.
pub fn Cast.owner_of(self, text: Str, name: [Word], is_queried: Bool = false) -> Owner? {
  var fits = @fits(text, name)
  if name is [only] and @speaker_by_role(only.key) is some(speaker) {
    fits.push(Fit { speaker, bearing: :identifies })
  }

  if not is_queried and fits.first_where(fit => fit.bearing is :identifies) is some(identified) {
    is_shared = fits.any(other => other.speaker != identified.speaker and other.may_be_meant())
    return :named(if is_shared { :unknown } else { identified.speaker })
  }

  is_short_name = name.size <= longest_stranger_label and names.is_capitalized(text, name[0])
  is_from_a_mark = not fits.is_empty() and name.any(word => names.is_capitalized(text, word))
  if is_short_name or is_from_a_mark { :stranger } else { none }
}

// Returns the sources whom the name after "por" may mean. Unlike a label, it needn't identify them.
pub fn Cast.sources_named(self, text: Str, name: [Word]) -> List<Size> {
  @fits(text, name).filter_map(fit => {
    if fit.speaker is :source(source) and fit.may_be_meant() { source } else { none }
  })
}

// Returns true if `said` names anyone but `speaker`, whose label is `label`. A role such as "P" may
// be any reporter's.
pub fn Cast.names_another(self, text: Str, said: [Word], speaker: Speaker, label: [Word]) -> Bool {
  var others = @names_of(@sources_where(source => speaker != :source(source)))
  has_label = @reporters.map(given => names.bearing_of(text, label, given) is not none)
  is_role = not has_label.has(true)
  for index, given in @reporters {
    is_speaker = speaker is :reporter and (is_role or has_label[index])
    if not is_speaker { others.extend(given) }
  }

  not names.mentions(text, said, others).is_empty()
}
