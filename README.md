# combinado

`combinado` helps a reporter keep to what was agreed with a source (*o combinado*). You mark in your notes where the source went off the record or asked not to be named, and add any later change of terms. The program works out the final terms of every passage. It can then make a copy of the notes to share, and check a draft against them.

It reads plain UTF-8 text, changes no file and uses no network. To build it, run `stet release -o out/combinado`.

## Mark your notes
Keep one file for each source, unless several speak in one [transcript](#transcripts). Begin each question with the label `P:` and each answer with `R:`. Text is on the record until a mark in square brackets says otherwise.

| Mark | In English | Meaning |
|-|-|-|
| `[fonte: Marta Figueiredo, diretora de compras]` | `source` | This is the source's name, and then anything else that identifies them. `check` requires it. |
| `[off]` … `[on]` | the same | These words are off the record, so they may not be used at all. |
| `[sem nome]` … `[com nome]` | `unnamed`, `named` | These words are not for attribution, so they may be used only without the name. |
| `[depois 2027-01-06 off: "these words"]` | `later` | This is a later agreement, with its date, its terms and its passage. |

In examples/notas.txt, Marta gives one answer without her name and one off the record. She later withdraws her last answer, and releases one sentence.

    [fonte: Marta Figueiredo, diretora de compras]
    Entrevista com Marta Figueiredo, 5 de janeiro.

    P: Quando a merenda começou a faltar?
    R: Em março. Doze escolas ficaram sem arroz.

    P: Quem fiscalizava as entregas?
    R: [sem nome] Ninguém conferia as notas fiscais. [com nome]

    P: E o contrato?
    R: [off] O dono da empresa é cunhado do secretário. O preço dobrou em um ano. [on]

    P: A senhora pretende ficar no cargo?
    R: Vou pedir demissão depois do carnaval.

    [depois 2027-01-06 off: resposta "pedir demissão"]
    [depois 2027-01-07 on: "O preço dobrou em um ano."]

An unclear mark takes the more protective reading, and gets a warning with its line number. For example, an `[off]` that's never closed lasts to the end. To see how your notes were read, run `out/combinado terms examples/notas.txt`, which lists each stretch of them with its final terms.

## Share a copy
`share` prints the notes without your marks, and with the gap `[...]` in place of whatever is off the record. It puts `[sem nome]` … `[com nome]` around what's not for attribution. If any word has those terms, it writes `[nome]` for the source's names throughout.

    $ out/combinado share examples/notas.txt
    Entrevista com [nome], 5 de janeiro.

    P: Quando a merenda começou a faltar?
    R: Em março. Doze escolas ficaram sem arroz.

    P: Quem fiscalizava as entregas?
    R: [sem nome] Ninguém conferia as notas fiscais. [com nome]

    P: E o contrato?
    R: [...] O preço dobrou em um ano. [...]

    P: A senhora pretende ficar no cargo?
    [...]

**Only the output of `share` is for passing on,** since `terms` and `check` quote restricted passages. Read the copy before you send it, because the program has [limits that can expose a source](#known-limits).

## Check a draft
The draft in examples/materia.txt breaks Marta's terms three times.

    Doze escolas ficaram sem arroz desde março. “O preço dobrou em um ano”,
    afirma Marta Figueiredo.

    “Ninguém conferia as notas fiscais”, diz a diretora de compras.

    O fornecedor é cunhado do secretário, e uma servidora deve pedir demissão
    depois do carnaval.

Give `check` the draft, and then one or more files of notes. It looks for runs of words that they share, which are usually four or more in a row. It reports each run that's off the record, and the source's name beside any run that's not for attribution.

    $ out/combinado check examples/materia.txt examples/notas.txt
    examples/materia.txt:4: “Marta Figueiredo” (line 2), “diretora de compras” (line 4) named beside: “Ninguém conferia as notas fiscais”
        from examples/notas.txt:8, not for attribution (mark at line 8)
    examples/materia.txt:6: off the record: “é cunhado do secretário”
        from examples/notas.txt:11, off the record (mark at line 11)
    examples/materia.txt:6: off the record: “pedir demissão depois do carnaval”
        from examples/notas.txt:14, off the record (mark at line 16)
    3 problems found.

It exits with 0 if it finds no problems, 1 if it finds some, and 2 if it couldn't check the draft.

## What's proved, and what's only tested
The program first reads the text, to find its marks, comments, words, names and speakers. **That reading is only tested,** and a mistake in it can put restricted words in the copy, or let a draft pass. Given that reading, these are proved for any notes and any draft:

- The copy has no passage that's off the record, and has the others in order. The most that it takes from a gap is a speaker's label.
- A later agreement overrides an earlier one, and only for the passage that it names.
- A restriction that nobody closed lasts to the end of the notes, and an agreement lifts one only if it's dated and clear.
- In a transcript, one source's release never frees a turn of another source or of an unknown speaker.
- `check` finds every run that's off the record, and every protected name beside a run that's not for attribution. It makes an exception for a lone word such as "de", and for words inside a longer run that the same source gave on looser terms.

**Hiding names in the copy is only tested.** So are most of finding an agreement's passage, most of saying who speaks after a gap, the warnings and the printed reports. [The proofs in detail](#the-proofs-in-detail) has the exact statements.

## Known limits

### Limits that can expose a source
These give no warning, unless one is mentioned.

**Restricted words can get into the copy, and `check` then lets a draft use them.**
- An unclear request, such as `[off?]` or `(pediu off)`, reaches back no further than the last answer. Earlier answers need a withdrawal.
- Outside square brackets, only the [listed wordings](#requests-without-square-brackets) are noticed, so `(pediu sigilo)` restricts nothing.
- A comma hides a withdrawal that has no brackets and no date. `Depois, off: resposta "cunhado"` counts only as a doubt, so it withholds the last answer, with a warning, and not the one that it names.
- A withdrawal may split a number. `off: "Foram R$ 1.500"` leaves `000 desviados` of `Foram R$ 1.500.000 desviados`.
- Text that follows an answer with no blank line and no label counts as that answer, and is released with it. `P -` and `R -` aren't labels.
- Outside a transcript, `R (rindo):` and `R [00:12:30]:` aren't labels either, so such an answer counts as part of the question above it. If another answer has the word too, `off: resposta "cunhado"` withholds only that one.
- The notes' first label is trusted even if it's a wrapped line in lower case, such as `resposta: fica quieta`. Withdrawing that answer, or doubting it, leaves the start of its sentence in the copy. In a transcript, João's release frees such a line that begins `joão:`, whoever said it.

**Words in a transcript can be taken for another speaker's.**
- Labels are trusted, so speech with none is taken for the speaker's above it, and is released with theirs. `falante 2:` in lower case isn't a label. Nor is `João Pires, advogado da Alfa:`, unless his `[fonte]` has those words. Only one time is skipped, at the start of its line, so `00:12:30 - 00:12:45 João:`, `00:12:30.500 João:` and `Marta da Silva 00:12:30:` aren't labels either.
- A word of a description doesn't make another speaker's label unclear. `Silva:` is João Silva's even beside `[fonte: Tita, vereadora Marta Silva]`.
- The name after `por` may be a word of a workplace. `on por Educação: tudo` frees the answers of `[fonte: Marta, Secretaria de Educação]`.
- After a gap, a turn that shows only an emoji, or only words from inside parentheses, doesn't get its label back. In the copy, it reads as the speaker's above it.

**A source can be named.**
- The program compares words and not meanings, so it can't tell that a question or a detail gives the source away.
- The name of a speaker who has no `[fonte]` isn't protected. `Carlos Souza: [sem nome] …` is copied with his name, and a draft may name him. The warning says only that the answer protects every source.
- With only one source, `on, sem nome por Marta: tudo` frees the questions and the text above the first label too, but keeps her name off her answers alone. A draft may then attribute the rest to her. With no `por`, it's all not for attribution.
- A first name in lower case is missed if `[fonte]` has it after any but a few titles. `[fonte: Dra. Marta Figueiredo]` protects `marta`, but `[fonte: Profa. Marta Figueiredo]` doesn't.
- An answer with no words, such as `[sem nome] 👍 [com nome]`, protects no name.
- A surname that two speakers share is hidden for both. If Marta Silva is protected, João Silva becomes `João [nome]`, which hints at her surname to a reader who knows his.

**`check` can miss restricted words.**
- It can't see a paraphrase.
- A denial on the record can excuse what was said off it. If the source said `Nunca disse que o dono é cunhado`, a draft may have `Marta disse que “o dono é cunhado”`, because that run is the longer one.
- In notes with no labels, all but the comments counts as the source's words, so a heading or a question of yours can excuse a run there.
- It misses a run that needs one pair of parentheses read and another skipped, in the same text. The same goes for two marks that can't be read.
- Markup below the start of a file is read as words, so an escaped accent there can hide a run.

### Limits that hide too much, or cost time
- Notes that end in "later on" or `depois [on]` are withheld whole, with a warning, because that's taken for an agreement with no brackets. Another line of text below it mends that.
- A `[fonte]` that wraps inside an entry makes two entries, so `diretora de` above `compras` hides every "compras".
- One withdrawal by `resposta` can take minutes if it fits many answers among thousands of unknown speakers' turns in a row. It has taken a second on 3,000 such turns, and 38 seconds on 10,000.

## The details
NOTES.md has the rules that must always hold, and the finer points that aren't here.

### Files and warnings
Every command refuses a file that begins with `{\rtf` or `<`, after any whitespace or byte order mark, and exits with 2. Warnings go to standard error, never quote the notes, and don't change the exit code.

### A source's names
The entries of `[fonte]` are separated by a comma, a semicolon, a parenthesis or a line end, or by "-", "–", "—", "/" or "|" between spaces. Nothing else separates them. Each entry is protected as a whole. So is each word of it by itself, apart from a few such as "de" and "Dra.", if it's the first entry or begins with a capital. In any other entry, each word with a capital is, so `dona Marta Figueiredo` protects `Marta`, and `advogado da Alfa` protects `Alfa`.

### Later agreements
An agreement that restricts a passage is a withdrawal, and one that lifts a restriction is a release. Agreements go by date, with undated ones last, and then by the order in which they're written. A release covers only text above its own mark, and a withdrawal covers its passage wherever it is.

An agreement's date may also be written 6/1/2027. Its terms are `off`, `on`, `sem nome`, `com nome` or a pair, such as `on, sem nome`. The two restrictions are separate: `sem nome` never releases what's off the record, and `on` never gives the name back. Its passage is one of these:

| Passage | In English | Covers |
|-|-|-|
| `"O preço dobrou"` | | just those words |
| `"O dono" até "um ano"` | `to` | those words, and all between them |
| `resposta "pedir demissão"` | `answer` | for a restriction, the whole answer that has those words; for a release, only their paragraph of it |
| `tudo` | `everything` | all of the notes |

An answer runs from its `R:` line to the next `P:` or `R:` line (or `Pergunta:`, `Resposta:`, `A:`, `Q:`, `Question:` or `Answer:`), and a blank line ends a paragraph. A long label in lower case, in the middle of a sentence, may be just a wrapped line, so it ends a release but not a restriction, unless it's the notes' first label. A release (`on` or `com nome`) warns if the answer has words in another paragraph above the mark. In a pair such as `on, sem nome`, each half follows its own rule.

### Unclear marks
Each of these takes the more protective reading, and gets a warning with its line number. A request that isn't a clear mark is called a doubt.

| What's unclear | How it's read |
|-|-|
| A restriction is never closed | It lasts to the end. |
| `[on]` has no `[off]`, or `[com nome]` has no `[sem nome]` | The text before it has that restriction. This goes for half of a pair too, as in `[on, sem nome]`, and for `[on?]` and `[com nome?]`, though they close nothing. |
| `[off?]`, `(pediu off)`, or "em off" with no mark | Off the record from the start of that answer, question or paragraph, until the next `[on]`. In a question, it's from the start of the last answer above, if there is one. |
| `[sem nome?]`, `(pediu anonimato)`, or "não me cite" with no mark | The same for the name, until the next `[com nome]`. |
| A withdrawal fits several passages, or none | It covers them all, or the whole file. |
| A release is hedged, undated, or doesn't fit exactly one passage | It releases nothing. |
| A release begins or ends inside a number, which is digits joined by "." or ",", as `"R$ 1.500"` does in `R$ 1.500.000` | It releases nothing. |
| The words of a release by `resposta` fit more than one paragraph, or cross a blank line | It releases nothing. |
| A release would undo a restriction from an interview mark, a comment or a wording that's written below it | It releases nothing. Each half of a pair is judged by itself. If the release came later, write it below the request. |
| A mark can't be read | The whole file is off the record until it's mended. Asides such as `[risos]`, `[inaudível]` and `[00:12:30]` are fine. Put other comments in parentheses. |

### Requests without square brackets
These wordings are noticed, as whole words, whatever their case and accents.

| Where | Off the record | Not for attribution |
|-|-|-|
| Anywhere in a comment | off | sem nome, anonimato, anônimo, anônima, anônimos, anônimas, anonimamente, unnamed, anonymous, anonymously, anonymity |
| Anywhere in the notes | em off, é off, era off, foi off, off the record | não me cite, não me identifique, não cite meu nome, not for attribution, don't name me |
| In capitals, or set apart on both sides by anything but a single space or hyphen, as in `— off —` | off | sem nome, unnamed |

A comment is the text between "(" and its ")" in one paragraph, outside square brackets. A wording adds nothing if its opening mark is the next thing after it (or after its comment), with no label between them. Nor does it if its restriction is already open, though it still stops a release above it.

After a "(" that isn't closed in its paragraph, a comment's words count to the end of that paragraph, and no opening mark cancels them. For anything else, such a "(" begins no comment.

The start of a later agreement is noticed too, and counts as a mark that can't be read. That's `depois` or `later`, and then a date and terms. With no date, a space has to follow that first word, and a colon or the end of the notes has to follow the terms.

### Transcripts
Notes with a `[repórter: Ana Lima]` mark (or `reporter`) are a transcript, in which a speaker's name can be the label that begins their turn. That mark is written as `[fonte]` is, and is left out of the output too. Each such mark and each `[fonte]` is one speaker.

    [fonte: Marta Figueiredo, diretora de compras]
    [fonte: João Pires]
    [repórter: Ana Lima]
    Ana: E o contrato? [off]
    Marta (00:12:30): O dono é cunhado do secretário.
    João: O preço dobrou em um ano. [on]
    Ana: Obrigada.
    [depois 2027-01-06 on por João: tudo]

Its copy has João's answer and not Marta's. A `[...]` just before a turn ends its line.

    Ana: E o contrato? [...]
    João: O preço dobrou em um ano.
    Ana: Obrigada.

#### Turns
A line's first words and a colon are a label if they all name a speaker, as `check` recognizes names. **It's that speaker's only if it has a name from their mark's first entry, or a whole entry,** so put their own name first. With `[fonte: Marta Figueiredo, Tita, Secretaria de Educação]`, `Figueiredo:` and `Tita:` are hers, and `Educação:` isn't. It may also have any little word or title from their mark, such as "de" or "Dra.", so `Maria da Silva:` is a label of `[fonte: Maria de Fátima da Silva Souza]`. An aside may come before the name or the colon. All that's said above of questions, answers and labels goes for these too, and interview marks cover whatever lies between them, whoever speaks.

Comments before the colon are skipped, if they open and close on that line, and a colon inside one doesn't end the label. So `João Pires (obs: por telefone):` begins João's answer. Each is still a comment, in the turn that its line begins, so `Marta (em off):` is off the record from the start of that line.

A time with no brackets at the start of a line counts as an aside if a label follows it, as in `00:12:30 João:` or `0:15 - João:`. It's shown or withheld with its turn. Any other such time is read as words.

| The label | Begins |
|-|-|
| A reporter's name, `Repórter:`, `Reporter:`, or `P:` and the like | a question |
| A source's name, or `R:` and the like if there's only one source | that source's answer |
| A name that fits several speakers, or `R:` and the like among several sources | an unknown speaker's answer |
| Any other one to three words that begin with a capital, such as `Falante 2:` | an unknown speaker's answer. It may be a wrapped line, so its words still count, and it ends a release but not a restriction. |
| Any other label that's made of a speaker's names, such as `Educação:` | an unknown speaker's answer, as `Falante 2:` does |
| Any label whose comment has a "?" or names another speaker, such as `João (ou será a Marta):` | an unknown speaker's answer, as `Falante 2:` does |

Each unknown speaker's answer gets a warning. A line with no label belongs to the turn above.

#### Who speaks after a gap
If a gap takes a turn's label but leaves some of its words, the copy gives the label back, once, at the start of a line. It has the name or role as the notes write it, with no time or comment, and a colon.

    João: Não sei de nada. [...]
    Marta: [...] O preço dobrou em um ano. [...]

Whatever is withheld above the turn keeps its `[...]`. Another follows the colon, unless only whitespace is withheld between the colon and what's shown next. A protected name is `[nome]` here too, and this label is never inside `[sem nome]` … `[com nome]`. A turn that's withheld whole gets no label, and nor does one that shows only punctuation, emoji, asides or comments.

A label that may be a wrapped line, such as `Falante 2:` or `Ele roubou:`, may be words that are off the record, so it comes back as `[desconhecido]:` (unknown). So does one that doubts its own name, such as `Marta (?):`.

#### Who agreed
An agreement may say who made it, with `por` (or `by`) and a name after its terms. If the name doesn't fit exactly one source, or that source has no answer, the mark can't be read. Passages are found as in other notes, and each half of a pair follows its own rule.

| Agreement | Covers |
|-|-|
| A release, among several sources | only the part of its passage that's in its own source's answers. If there's none, or it has no `por`, it releases nothing, with a warning. |
| A release, with one source | all of its passage but unknown speakers' answers. `por` is optional. |
| A restriction of `tudo`, with `por` | that source's answers and every unknown speaker's, and for `off`, the text above the first label |
| Any other restriction | its passage, whoever speaks |

#### Whose names are protected
Words that are not for attribution protect the names of the source who said them. In a question, above the first label or from an unknown speaker, they protect the names in every `[fonte]`. `check` reports only the names that a run's words protect, and `share` hides only protected names, throughout the copy and in labels too. A longer run on looser terms excuses restricted words only if one known source said all of both.

A name that touches its label's time is hidden too, so `0:15Marta:` becomes `0:15[nome]:`.

### What `check` reports
It reports a run of words from an off-the-record passage, and the source's name in the same paragraph as a run that's not for attribution, or within 30 words of one. A run is four words in a row (`--words N`), whatever their case, accents, punctuation and asides, or fewer if they're a whole passage or a whole quotation. A passage runs as far as its terms do, and what an opening mark and its closing enclose is one too, whatever the terms next to it. When a line of the draft begins with "—" or "–", its words up to the next such dash, or else to the line's end, count as a quotation.

Parentheses may hold a comment or the source's own words. So may a mark in square brackets that can't be read. The notes are read both with and without their comments, each with and without such marks, and the draft both with and without its insertions, which are whatever it has in parentheses or square brackets that close within a paragraph. A run counts if any reading of the one shares it with any reading of the other, and its report quotes the draft from its first word to its last.

Restricted words are excused if they're inside a longer run that the same source gave on looser terms. A run excuses nothing if it takes in any word of a question, of a comment or from above the first label, or if it's found only by skipping some words.

### The proofs in detail
**The proofs begin once the text has been read.** That reading is only tested, and includes:
- telling whether a mark can be read, what it says, whom its `por` names, and what it and its closing enclose
- noticing comments and other wordings with no brackets
- finding words, asides, insertions, paragraphs, quotations and names
- finding labels, and so who may have said which words

Given that reading, the following hold for any notes and any draft. The numbers are those of the rules in NOTES.md.

**The copy (1, and part of 13)**
- All that `share` writes to standard output, apart from help, is the copy of the notes that it read.
- Changing the text that's off the record doesn't change the copy, as long as its length, the terms and the names to hide stay the same. In a transcript, the labels that are shown or given back must stay the same too, in the same places and with the same line ends before them.
- The copy has each stretch that isn't off the record, in order, and `[...]` for each gap. What's not for attribution is inside `[sem nome]` … `[com nome]`. If no name is hidden, the text is unchanged apart from whitespace. **Hiding names is only tested:** that every protected name is hidden, and that no other word changes.
- A label that's given back replaces nothing that's shown but its own turn's name and colon. It's either `[desconhecido]:`, or that name with a colon, where `[nome]` may stand for any of the name. It has the name only if the label doesn't dispute it, and no word of it that may be speech is off the record, and it's written before a stretch that begins in its own turn. Telling which bytes are a label's name, and which of its words may be speech, is part of the reading. **The rest of giving labels back is only tested:** which turns get one, where in the turn it goes, and which gaps it replaces.
- A turn that's withheld whole gets no label. All that's proved of this is that none is chosen for a turn whose every byte is withheld. The usual case, where the line end after `[on]` is still shown, is only tested.

**The final terms (2, 3, 4, 7, 10, 11 and 15)**
- Every square bracket belongs to a mark. Each byte has just the terms that the marks give it, and is in exactly one stretch unless it's part of a `fonte` or `repórter` mark, an interview mark or an agreement.
- A restriction that's opened in the interview lasts until its own closing, so one is still open after `[off] [off] [on]`. A doubtful one lasts until the next firm closing. With none, either lasts to the end. How far a doubt reaches back is only tested.
- A closing with nothing open, firm or doubtful, restricts the words since the last firm closing of its kind, or else since the first word. It restricts nothing if it ends a doubt.
- A mark that can't be read puts both restrictions on the whole file, whatever else was agreed.
- Otherwise the latest agreement decides the passage and the restriction that it names, and changes nothing else. Agreements go by date, with undated ones last, and then by their written order.
- A withdrawal covers every passage that was found for it, or everything if none was. The exception is `tudo` with a firm `por`, which covers the turns that may be that source's or an unknown speaker's. That `off` also takes the text above the first label is only tested. Only a firm, dated release of one certain passage lifts a restriction, and only above its own mark.
- In a transcript, no release frees a turn that an unknown speaker may have said. Among several sources, none frees a turn that a source may have said, unless its `por` names that source. A release covers just the part of its passage that the table above gives it.
- A release lifts nothing if any of what it covers is restricted by an interview mark, a comment or a wording below it, even one whose restriction was already open. Each half of a pair is judged by itself. Telling which of a comment's words are below it is only tested.
- A release lifts nothing if its passage has just part of a number. It also stops at its own mark and at a turn's edge, and it isn't proved that those never fall inside a number.
- A release by `resposta` stays in the answer and the paragraph where its words were found, and a plain quotation is certain only if it's found once. The rest of finding passages is only tested, including ranges and the extent of a withdrawn answer.

**The check (5, 6 and 14)**
- The notes are read with and without their comments, each with and without the marks that can't be read, and the draft with and without its insertions. Every run that any two of those readings share is found, whether it's long enough, a whole passage or a whole quotation.
- Each part of a run that's off the record becomes a finding, and so does each part that's not for attribution and has a recognized name that it protects within 30 words or in its paragraph. The only exceptions are a lone word such as "de", and words inside a longer run that the same known source gave on looser terms, and that skips nothing. All of that run is outside comments, and in answers if the notes have any label. Telling which sources a word of a transcript protects is only tested.
- Every finding is of words that the draft shares with a restricted passage, and gives only names that they protect.
- `check` compares the whole draft with every file of notes that it's given. If it finishes, it exits with 1 when any has a finding, and with 0 when none has. Printing the reports is only tested, including that every finding gets one, and which lines it cites.

Rules 8 and 9, on comments and pairs, and 12, on a label's comments and times, are only tested. So are the part of 6 on the entries of `[fonte]`, and the part of 13 on whose label words stand under. The same goes for the refusal of RTF and HTML, the copy's spacing, the warnings and what `terms` prints. The proofs don't rule out a crash. That terms never change in the middle of a word is checked as `check` runs, and that labels come in order as the notes are read.

The tests compare the program with plain models on generated interviews, with hedged agreements and bad dates, on generated transcripts, with one source or two, and on generated drafts, with repeated words, questions, comments, insertions, short quotations, speech and names near the limit. They compare generated labels that have comments and times with bare ones, and read who speaks in copies whose gaps fall anywhere, even inside a label. They draw labels from the words of a speaker's mark, marks from entries and separators, and runs from words, comments and marks that can't be read, and release every run of a sentence with numbers. They also try generated answers, comments, doubts, pairs and ranges, every wording listed above, and odd punctuation, line ends, wrapping and asides, and run the built program on notes and a transcript of 300,000 words.

## Finding your way in the code
`stet prove --thorough` proves the claims, and `stet test --thorough --scripts` runs the tests. Everything below is in src/. Start at main.stet, and then notes.stet, which puts the reading together.

| Subject | Code (.stet) | Tests (.tests) |
|-|-|-|
| Words, lines and asides | words, layout, asides | words, interruptions |
| Interview marks | marks, wording, interview | interview, pairs, doubts |
| Requests without brackets | unmarked, comments | unmarked, comments |
| Names | entries, names, hiding | entries, names, share |
| Labels and turns | labels, speakers, transcript | which_lines_are_labels, whose_label, label_comments_and_times, wrapping |
| Later agreements | agreements, passages, agreement_warnings | agreements, passages, answers, ranges, numbers, punctuation |
| Who agreed | scopes | who_agreed, who_agreed_model |
| The final terms | notes, terms, final_terms | terms, terms_model, jumbles |
| The copy | share, captions, line_starts | share, captions, captions_model |
| The check | drafts, readings, runs, borrowings, taken, findings | borrowings, findings, interruptions, check_model |
| The commands | main, listing | main, and whole cases by subject in end_to_end/ |

The tests share helpers.tests and cast.tests. In the code, a label that the copy gives back is called a caption.
