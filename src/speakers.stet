// Who takes part in an interview, from its [fonte] and [repórter] marks.
import ./names { Name }
import ./words { Word }

// Sources are numbered from 0, in the order of their marks.
pub type Speaker = reporter | source(Size) | unknown

// Each item has one person's names.
pub type Cast { reporters: List<List<Name>>, pub readonly sources: List<List<Name>> }

// Each item has the names from one mark. With no reporter, they're all one source's.
pub fn Cast.new(take reporters: List<List<Name>>, take sources: List<List<Name>>) -> Cast {
  if reporters.is_empty() and sources.size > 1 {
    Cast { reporters, sources: [sources.flatten()] }
  } else {
    Cast { reporters, sources }
  }
}

// Only notes that name a reporter are a transcript, and tell their speakers apart.
pub fn Cast.is_transcript(self) -> Bool { not @reporters.is_empty() }

pub fn Cast.has_several_sources(self) -> Bool { @sources.size > 1 }

pub fn Cast.names_of(self, sources: [Size]) -> List<Name> {
  sources.flat_map(source => @sources[source])
}

pub fn Cast.sources_where(self, is_wanted: fn(Size) -> Bool) -> List<Size> {
  var found = List<Size>()
  for source in 0..@sources.size {
    if is_wanted(source) { found.push(source) }
  }

  found
}

// "João" means João, and not the source whose mark has "assessora de João Pires".
fn may_mean(text: Str, said: [Word], given: [Name]) -> Bool {
  names.bearing_of(text, said, given) is some(:identifies | :may_identify)
}

// Returns the sources whom all of `said` names.
pub fn Cast.sources_named(self, text: Str, said: [Word]) -> List<Size> {
  @sources_where(source => may_mean(text, said, @sources[source]))
}

// Returns who may be meant by a label such as "R:", which doesn't say which source it is.
pub fn Cast.any_source(self) -> Speaker {
  if @has_several_sources() { :unknown } else { :source(0) }
}

// Returns the speakers whom all of `said` names.
pub fn Cast.speakers_named(self, text: Str, said: [Word]) -> List<Speaker> {
  var found = @sources_named(text, said).map(source => Speaker.source(source))
  if @reporters.any(given => may_mean(text, said, given)) { found.push(:reporter) }
  found
}

pub fn Cast.any_mark(self, fits: fn([Name]) -> Bool) -> Bool {
  @sources.any(given => fits(given)) or @reporters.any(given => fits(given))
}

// Returns true if `said` names anyone but `speaker`, whose label is `label`. A role such as "P" may
// be any reporter's.
pub fn Cast.names_another(self, text: Str, said: [Word], speaker: Speaker, label: [Word]) -> Bool {
  var others = @names_of(@sources_where(source => speaker != :source(source)))
  is_role = not @reporters.any(given => names.are_all_names(text, label, given))
  for given in @reporters {
    is_speaker = speaker is :reporter and (is_role or names.are_all_names(text, label, given))
    if not is_speaker { others.extend(given) }
  }

  not names.mentions(text, said, others).is_empty()
}
