# Reviews

## 2027-01-08, at 93cd319

I read all the code, and ran the built program on about 60 notes and drafts written by hand: ordinary speech that looks like a label or an agreement, ways of writing `[fonte]`, and the gaps that README.md and NOTES.md name. I also tried empty and cut files, a folder, a full disk, and the copy piped back in. 15,000 jumbles of marks, labels, line ends and odd Unicode caused no panic in any command. 15,000 transcripts built from a known answer showed just the right words, under the right labels, with no protected name. Transcripts of 300,000 words took under 3 s, apart from bug 7.

Bugs 1 to 3 expose a source **with no warning**, and `check` says "No problems found."

### Bugs

**1. One word of a source's workplace hands another source's speech to her.**

    [fonte: Marta Figueiredo, Secretaria de Educação]
    [fonte: João Pires]
    [repórter: Ana Lima]
    Marta: Não sei de nada.
    Ana: Onde houve desvio?
    João: Vou dizer por pasta.
    Educação: o prefeito levou três milhões.
    Ana: Obrigada.
    [depois 2027-01-06 off por João: tudo]

- Right: the `Educação:` line is withheld, as it would be if it began `Saúde:`. João said it and withdrew everything (rule 1). README.md takes any recognized word as a label, but nobody would read this one as Marta's name.
- Seen: `share` prints the line, and `check` passes the draft `O prefeito levou três milhões.`
- With João's answer in `[off]` … `[on]` and `on por Marta: tudo` as the agreement, her release frees that line, against rule 12. With it in `[sem nome]` … `[com nome]`, `check` passes `“O prefeito levou três milhões”, diz João Pires.`

**2. A shorter form of a source's own name isn't a label.**

    [fonte: Maria de Fátima da Silva Souza]
    [fonte: João Pires]
    [repórter: Ana Lima]
    João: Não sei.
    Maria de Fátima Souza: [sem nome] O dono é cunhado do secretário. [com nome]

- Right: her name is hidden, and reported beside those words (rule 6). Every word of the label is in her `[fonte]`, which is what README.md asks for.
- Seen: `share` hides João's name and prints her line unchanged, name and all. `check` passes `“O dono é cunhado do secretário”, diz Maria de Fátima Souza.`
- If she also has a turn labeled `Maria:`, `off por Maria: tudo` withholds that one and leaves this one in the copy.

**3. A job title after a dash in `[fonte]` isn't protected.**

    [fonte: Marta Figueiredo - diretora de compras]
    P: Como diretora de compras, o que viu?
    R: [sem nome] Ninguém conferia as notas fiscais. [com nome]

- Right: the title is hidden and reported, or the mark gets a warning. README.md says that the mark has "anything else that identifies them", and never that it needs commas.
- Seen: the copy has `Como diretora de compras`, and `check` passes `“Ninguém conferia as notas fiscais”, diz a diretora de compras.` A slash or a line end in place of the dash does the same.

**4. A comma hides a withdrawal that has no brackets.**

    [fonte: Marta Figueiredo]
    P: E o dono?
    R: O dono é cunhado.
    P: E?
    R: Só isso.

    Depois, off: resposta "cunhado"

- Right: the whole file is withheld, as it is with no comma. README.md says that `depois`, then terms and a colon, counts as a mark that can't be read.
- Seen: the copy has `R: O dono é cunhado.`, and withholds just the last answer. The warning says only that this "may be a restriction".

**5. A first name in lower case is missed after most titles.** The notes have `[fonte: Profa. Marta Figueiredo]`, `P: o que viu, marta?` and an answer in `[sem nome]`.

- Right: `o que viu, [nome]?`, as with `Dra.` NOTES.md says that the first name is recognized in any case.
- Seen: the copy has `marta`.

**6. Notes that end in "later on" or "depois [on]" are withheld whole.** The last line is `A: We can talk later on.`, or `R: [off] Isso eu conto depois [on]`.

- Right: the earlier answers stay on the record, as they do once another line follows. By README.md, an agreement with no brackets needs a date or a colon, and these have neither.
- Seen: the copy is just `[...]`, with "this mark can't be read", and `check` reports on-the-record quotations as off the record.

**7. One withdrawal can take minutes among unknown speakers.** A transcript has `Ana: Bom dia.` and then lines such as `Falante 1: Frase w7.`, of which one in 100 ends in `do contrato`. It ends with `[depois 2027-01-06 off: resposta "do contrato"]`.

- Right: seconds at most. With `Marta:` for those labels, 20,000 turns take 0.02 s.
- Seen: `share` takes 0.9 s on 3,000 turns and 38 s on 10,000. On 20,000, the size that the tests use, I stopped it after 330 s. Few interviews are that long.

### For the owner to decide

README.md, NOTES.md or the ticket allows each of these, but each could hurt a source. I saw them all. They give no warning unless one is mentioned.

1. **Should words released from inside parentheses get their label?** João says `Não sei de nada. [off]`, and Marta says `O dono é cunhado (o preço dobrou em um ano) e todos sabem. [on]`. She releases `"o preço dobrou em um ano"`. The copy has `João: Não sei de nada. [...] o preço dobrou em um ano) [...]`, so her words read as his. The ticket leaves a turn that shows only comments alone, but this breaks its first "must hold".
2. **Should a wrapped line that begins with a name be trusted?** Marta says `Quem levou o dinheiro foi o`, and the next line is `João: cem mil em notas frias.` When she withdraws the answer, that line stays in the copy, as João's. Only a name in lower case is doubted.
3. **Should a line that's nearly a label get a warning?** Below a turn of Marta's, `João Pires, advogado da Alfa: [sem nome] …` is copied with his name, and `check` lets a draft name him. Below one of João's, `00:12:30.500 Marta: …` survives her `off por Marta: tudo`.
4. **Should an opening mark cancel a request about what was just said?** In `R: O dono é cunhado. (isso foi em off)`, with `[off]` next, even after a blank line, the answer is shared. So it is in `R: O dono é cunhado. [off] Isso que eu disse era off. [on]`.
5. **Should a withdrawal be read across comments?** With `P: O dono é cunhado?` and `R: Sim, o dono (da Alfa) é cunhado`, `off: "o dono é cunhado"` withholds the question and shares the answer.
6. **Should more requests be noticed?** `(pediu sigilo, não publicar)` and `depois de 6/1/2027 off: resposta "cunhado"` restrict nothing. `Tudo o que eu disse foi em off` reaches only its own answer, with a warning. So does `(mas sem nome)` after a release, and the earlier words that were released may then be attributed.
7. **Should more forms of a name be recognized?** The copy keeps the surname in `Marta Figueiredo0:15`, a time after the name (with a warning of an unknown speaker). `check` passes `0:15Marta:`, `figueiredo` and `@martafigueiredo` in a draft. It passes `diretora de compras` too, if `[fonte]` has `diretora de compras da prefeitura`.
8. **Should an unknown speaker's own label be hidden?** With no `[fonte]` for him, `Carlos Souza: [sem nome] …` is copied with his name, and a draft may name him. The warning says that the answer "protects every source".
9. **Is `João [nome]` acceptable?** It gives away a protected Marta Silva's surname to anyone who knows João Silva.
10. **Should `check` find these?** It misses the second speech in `— Não sei — disse ela. — Nota fria.`, and `Dono Zé quem pagou` from `dono (Zé) quem (rindo) pagou`. It also misses `O dono &eacute; cunhado` in HTML below a plain first line.

## 2027-01-08, at 1a79c24

The code is the same as in the review above, so its seven bugs still stand, and they aren't repeated here. I ran about 45 inputs by hand where it didn't look: later entries of `[fonte]`, notes with no labels, headings, what excuses a run, answers with no words, and slips in dates and quotation marks. Bad arguments, links, pipes, and a closed or full standard error gave no fault. 4,000 notes and drafts built from a known answer, with either form of accent, five line ends and seven styles of quotation, gave the right words in the copy and the right exit code, apart from question 8 below. Twelve large inputs, with up to 30,000 turns, 10,000 doubts, 1,000 releases or `--words 1`, each took under 9 s.

Each of these bugs exposes a source **with no warning**.

### Bugs

**1. A name in `[fonte]` isn't protected if its entry begins in lower case,** unless that entry is the first.

    [fonte: Tita, dona Marta Figueiredo]
    Entrevista com Marta Figueiredo.
    P: O que viu?
    R: [sem nome] Ninguém conferia as notas fiscais. [com nome]

- Right: `Entrevista com [nome].`, and her name is reported beside those words (rule 6), as it is with `Dona`. The mark has her name, and NOTES.md says that a single word of a name is recognized if it has a capital.
- Seen: the copy has her full name, and `check` passes `“Ninguém conferia as notas fiscais”, diz Marta Figueiredo.`
- `[fonte: Marta Figueiredo, a Tita]` and `[fonte: Marta Figueiredo (conhecida como Tita)]` leave `Tita` unprotected in the same way.

**2. The reporter's own heading excuses words that are off the record.**

    [fonte: Marta Figueiredo]
    Pauta: confirmar que o dono é cunhado do secretário.

    P: E o contrato?
    R: [off] O dono é cunhado do secretário. [on]

- Right: the draft `Marta disse que “o dono é cunhado do secretário”.` is reported (rule 5), as it is with no heading. Only a longer run that the source gave "in their own words" excuses one, and this is above the first question. In a transcript, such a heading excuses nothing.
- Seen: "No problems found.", with exit code 0. It's the same if the answer is in `[sem nome]` … `[com nome]`.

**3. In notes with no labels, a line that wraps before `resposta:` cuts a restriction short.**

    [fonte: Marta Figueiredo]
    O dono é cunhado do secretário, e ele só me deu uma
    resposta: fica quieta.

    [depois 2027-01-06 off: resposta "fica quieta"]

- Right: the whole sentence is withheld, as it is on one line. README.md says that a long label in lower case, in the middle of a sentence, "ends a release but not a restriction".
- Seen: the copy has `O dono é cunhado do secretário, e ele só me deu uma`, and `check` passes a draft of those words. `(pediu off)` after `quieta.`, in place of the agreement, leaves them in the copy too, though it gets its usual warning.
- A transcript's first label is trusted in the same way. With two sources, take `[off] Marta contou que quem levou o dinheiro foi o` and then the line `joão: cem mil em notas frias. [on]`, above any other label. `on por João: tudo` frees that line, though NOTES.md says that it may be someone else's.

**4. An answer that's only an emoji doesn't count as one.** An interview by chat can have such answers.

    [fonte: Marta Figueiredo]
    Conversa com Marta Figueiredo.
    P: O prefeito recebeu propina?
    R: [sem nome] 👍 [com nome]

- Right: `Conversa com [nome].`, as with `Sim`. NOTES.md says that names are hidden "while any passage is not for attribution".
- Seen: the copy has her name and her answer.
- In a transcript, `João: Não sei. [off]` and then `Marta: Olha, eu vi. [on] 👍` is copied as `João: Não sei. [...] 👍`, so her answer reads as his (rule 15). It isn't punctuation, an aside or a comment.

### For the owner to decide

README.md or NOTES.md allows each of these, or doesn't say. I saw them all. They give no warning unless one is mentioned.

1. **Should a denial on the record excuse what was said off it?** Marta says `Nunca disse que o dono é cunhado do secretário.`, and later `[off] O dono é cunhado do secretário. [on]`. `check` passes `Marta Figueiredo disse que “o dono é cunhado do secretário”.`, because `que` makes the first run longer.
2. **Should `on, sem nome por Marta: tudo` free more than it keeps unnamed?** In a transcript where she's the only source, it frees the questions and the text above the first label, but keeps her name off her answers alone. So off-the-record words at the top go fully on the record, and `check` lets a draft attribute them to her. With no `por`, they're not for attribution.
3. **Should a line that's nearly `R:` get a warning outside a transcript?** `R (rindo): É o cunhado do secretário.` counts as part of the question, and so does `R [00:12:30]: …`. If another answer has the word too, `off: resposta "cunhado"` withholds only that one.
4. **Should one letter be trusted as a label?** An answer that wraps as `o plano` and then `A: fraudar a licitação` is withdrawn only as far as `plano`. In a transcript that shortens `Paulo Souza:` to `P:` after his first turn, those turns are questions, and survive `off por Paulo: tudo`.
5. **Should a request on a line of its own reach the paragraph above?** In notes with no labels, `[off?]` after a blank line does, but `(pediu off)` doesn't, though README.md gives them one rule. Both get the same warning.
6. **Should a withdrawal lose to a slip in its year?** After `[depois 2027-01-05 on: tudo]`, a withdrawal of 7 January that's dated `2026-01-07` withholds nothing. It gets a warning only if it's written below the release.
7. **Should `share` warn when the copy repeats what it withholds?** The next question, `P: Se o dono é cunhado do secretário, quem fiscaliza?`, is copied right below the gap that hides those very words. Also, a protected Marco turns `Em março` into `Em [nome]`, which gives his name away.
8. **Should every space and line end work in an agreement?** A no-break space, a vertical tab or U+2028 between its date and `off` makes it unreadable, though LF doesn't. That withholds everything, with a warning, but the mark looks right on the screen.
9. **Should `check` find these?** It misses `“nota fria“` and `”nota fria”`, whose marks face one way, and speech after a hyphen, as in `- Nota fria - disse Marta.` It also misses a run around a Markdown link, as in `Dono é [cunhado](https://x.example/a) do secretário.`
