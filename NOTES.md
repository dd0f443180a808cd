# Notes

## Rules that must always hold
Where the program is known to fall short of one, README.md says so under [Known limits](README.md#known-limits).

1. The shareable copy contains no passage whose final terms are off the record. A label's name or role is no passage, unless it may be speech.
2. A later agreement overrides an earlier one, and only for the passage that it names.
3. A restriction that nobody closed lasts to the end of the notes.
4. An unclear mark or agreement never releases anything, and an unclear restriction takes the more protective reading. The known exceptions are a withdrawal with no brackets that a comma hides, and a first label that's really a wrapped line.
5. A run of words that my draft takes from an off-the-record passage is reported, unless a longer run excuses it. Comments, insertions and marks that can't be read don't hide it, within the limit that README.md gives for its readings of each text.
6. A source's name beside words that they gave without their name is reported, whichever entry of their `[fonte]` has it. That doesn't cover a speaker with no `[fonte]`, or a first name in lower case after most titles.
7. Releasing an answer never releases a word outside the paragraph that I quoted.
8. A comment that has one of the listed words never leaves the words right after it without that restriction, unless a mark closes or releases it.
9. Two terms in one interview mark protect at least what the same two protect as separate marks.
10. A release never undoes an undated restriction that I wrote below it.
11. In a transcript, one source's release never frees words that the labels give to another source, or to an unknown speaker.
12. In a transcript, the comments and the time that a label may have never make its turn's words count as those of the speaker above. A line that would begin a turn with them read as words still begins one.
13. In a transcript's copy, what's shown of a speaker's words never stands under the label of the turn above, unless it's only emoji or is all from inside parentheses. A turn that's withheld whole gets no label.
14. Only a source's own words excuse a run that they restricted. A denial counts as their words, and so does all but the comments in notes with no labels.
15. A release never frees just part of a number.

## Other rules
These are the ones that neither SPEC.md nor README.md gives.

### Text
- A line ends at LF, CR LF, a bare CR, a vertical tab or a Unicode line separator. It's blank if it has only spaces and zero-width characters.
- An aside, in square brackets or parentheses, doesn't count as a word in the notes, an agreement or a draft. So it doesn't interrupt a run, a name or a wording, as in `não me [pausa] cite`. Nor does a mark in the notes.
- Only runs and a transcript's labels are read across comments, and only runs across insertions and marks that can't be read. An agreement's passage, a name and a wording aren't, and an insertion's words count toward the 30.
- The command's messages are in English.

### Interview marks and doubts
- `[/off]` and `[fim do off]` close an `[off]` too. In the interview, `[sem nome, /off]` closes the off, `[sem nome/off]` opens both, and `[sem nome /off]` can't be read. In an agreement, all three restrict.
- A doubt anywhere in an interview pair, as in `[on, sem nome?]`, makes both terms doubtful, and each also protects all that it would if it were firm. So its opening needs a closing of its own.
- A doubt doesn't stop at a label that may be a wrapped line. It reaches back to the last answer whose label is certain, or else to the first answer. Being in lower case never makes the notes' first label uncertain.
- A comment inside another counts by itself. So does one that follows an unclosed "(" in its paragraph, except that no opening mark cancels it.
- An opening mark is "the next thing" after a comment or a wording if no word and no label comes between them. Punctuation, blank lines, asides and other marks may. So the mark cancels the comment in `Ana (em off): [off]`, but not in `(em off) Ana: [off]`.

### Later agreements
- A date that's impossible, has a two-digit year or is after today (in UTC) counts as no date. An undated withdrawal can't be released until it's given one.
- If a release undoes an agreement of an earlier date that's written below it, the release wins, with a warning.
- An agreement can't be read if its restriction is run together with its date, as in `6/1/2027,off`, if its terms begin with a slash, or if `tudo` follows a symbol, as in `'tudo'`.
- A passage is unclear if its words are found twice, even if one of the two places is inside a number. So is a range whose two quotations overlap, as in `"o preço" até "preço dobrou"`, even if one of them is also found further off.
- Withdrawing an answer leaves its question on the record, unless its label may be a wrapped line of that question.
- A comment or a wording is below a release if any of its listed words is. It stops the release only if its doubt reaches words that the release would free, and that have its restriction.
- A "?" in the name after `por` makes the agreement doubtful. It releases nothing, and its restriction of `tudo` covers everyone.
- In a transcript, an agreement with no brackets is also noticed if `por` and a name come between its terms and a colon on the same line.

### Names
- A `[fonte]` or `[repórter]` mark that has a listed wording, as in `[fonte: Marta, não me cite]`, can't be read.
- Outside a transcript, a second `[fonte]` mark adds names, with a warning. They all share the file's terms, and no other file's names are looked for.
- A mark's first entry is the first that has any words, so it may be on the line below `[fonte:`.
- Each whole entry is recognized in any case. So is the first name, which is taken to be the first entry's first word after any initial, particle, "Dr.", "Dra.", "Sr.", "Sra.", "dona", "seu", "Mr." or "Ms.". Other single words of a name need a capital, so "três dias" isn't Dias.
- In a transcript, a label or an aside that's not for attribution protects no name by itself.
- A protected name that runs into or out of a label, as in `Marta: Figueiredo`, is hidden in two parts, so that the label keeps its line and its colon.

### Labels in a transcript
- A label ends at its line's first colon outside marks, asides and the comments that it skips. Spaces, punctuation and marks may come before that colon or before the first word, and so may asides in `P:`, `R:` and `Falante 2:`.
- A turn begins with what its line shows before the label, after any mark there. So an aside or a time stays with the turn above if a mark comes between it and the label. A time with no brackets starts its line if only punctuation, marks, asides and comments come before it.
- A label's words all have to name one and the same speaker, and it can't have a "?". So `Marta Pires:` and `Marta?:` begin an unknown speaker's answer. A label that fits only reporters begins a question.
- A label that identifies one speaker is still an unknown speaker's if it's also made of another's names. That goes for `Silva:` with `[fonte: João Silva]` and `[fonte: Tita, Marta Silva]`. A word of a description doesn't count for this, or after `por`, so `João:` stays João's beside `[fonte: Marta, assessora de João Pires]`. A description is an entry that's in lower case up to and including its first word that's no particle or title.
- The little words and titles that a label, or the name after `por`, may take from its speaker's mark are "dona" and any word of up to three letters. One such as "de" isn't hidden or reported with a shortened name, so the copy has `[nome] de [nome]:`.
- A label's comment names another speaker if it has any name of theirs, even a reporter's or a shared surname. A role isn't a name, and `P (Ana):` is a question. Its words count as any comment's do, so they can be quoted, and protect names if they're not for attribution. But a comment that only completes the label's own name, as in `Marta (Silva):`, is just part of the label.
- A line that's no label without its comments is read with them, so `João (obs: rindo) negou` begins an unknown speaker's answer. A name that's itself in parentheses, as in `(Marta):`, isn't skipped.
- A named label in lower case in the middle of a sentence may be a wrapped line, unless it's the first label. Its turn may then belong to either speaker. It's restricted with the answers of either, protects the names of both, and isn't released by one source if another, or an unknown speaker, may have said it.
- If the first label is like `Falante 2:`, and has words above it in its paragraph, withdrawing that answer takes the text above it too.

### A transcript's copy
- When a gap takes any of a label's name, or its colon, the copy writes both at the start of the turn. What else the label shows, such as a time or a comment, follows them, so `0:15 Marta [off]:` becomes `Marta: 0:15 [...]`.
- That label is `[desconhecido]:` only if a word of its name may be speech and is off the record, or if a "?" or a comment disputes the name. `R:` and a shared surname are written as they are.
- A turn that shows words begins a line of the copy, even if its label is shown and only the line end above it was withheld or was inside a mark. Words in comments don't count for this, or for giving a label back, but parentheses that open in one turn and close in another are no comment.

### The check
- A doubtful opening such as `[off?]` encloses a whole passage too, from the mark to its closing. A comment, a wording and an opening that's never closed don't.
- A run that crosses into a restricted passage is reported for the restricted part, however short, unless that's one word such as "o" or "de". Such a word isn't reported as a whole passage or quotation either.
- A run that crosses from one speaker's turn into another's is one run, and protects the names that any of its words do.
- Words inside another report on the same terms aren't reported again, even if they're in an insertion that it skips, unless they're beside a name that it doesn't give.
