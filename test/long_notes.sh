#!/bin/sh
# Runs each command of the built program on notes of 300,000 words, with 4,000 marks.
set -eu

awk 'BEGIN {
  print "[fonte: Ana Reis]"
  for (n = 0; n < 1000; n++) {
    printf "P: Pergunta %d?\nR:", n
    for (i = 0; i < 145; i++) printf " de p%d", (n * 145 + i) % 5000
    printf ".\n[off] Segredo s%d t%d u%d. Liberado l%d m%d n%d. [on]\n", n, n, n, n, n, n
    printf "R: Retirado r%d v%d x%d.\n\n", n, n, n
  }
  for (n = 0; n < 1000; n++) {
    printf "[depois 2020-01-06 on: \"Liberado l%d m%d n%d\"]\n", n, n, n
    printf "[depois 2020-01-07 off: resposta \"retirado r%d\"]\n", n
  }
}' > notes

"$PROGRAM" terms notes > terms 2> warnings
test ! -s warnings
test "$(grep -c 'off the record' terms)" = 2000

"$PROGRAM" share notes > copy
test "$(grep -c Liberado copy)" = 1000
test "$(grep -c -e Segredo -e Retirado copy)" = 0

head -n 50 copy > draft
test "$("$PROGRAM" check draft notes)" = "No problems found."

echo 'Segredo s999 t999 u999, e retirado r500 v500 x500.' >> draft
code=0
"$PROGRAM" check draft notes > report || code=$?
test "$code" = 1
test "$(tail -n 1 report)" = "2 problems found."

# Transcription software may put a whole interview on one line.
awk 'BEGIN { for (n = 0; n < 40000; n++) printf "e depois ele foi embora " }' > one_line
test "$("$PROGRAM" share one_line | wc -w)" -eq 200000

# Each of these answers has comments, a pair and a second paragraph, and its first is released.
awk 'BEGIN {
  print "[fonte: Ana Reis]"
  for (n = 0; n < 1000; n++) {
    printf "P: Pergunta (a %d)?\nR: (pediu off) Liberado l%d", n, n
    for (i = 0; i < 145; i++) printf " de p%d", (n * 145 + i) % 5000
    printf ".\n\nSegredo s%d. [on, sem nome] Sem autoria. [com nome]\n", n
  }
  for (n = 0; n < 1000; n++) printf "[depois 2020-01-06 on: resposta \"Liberado l%d\"]\n", n
}' > commented

"$PROGRAM" share commented > copy 2> warnings
test "$(grep -c Liberado copy)" = 1000
test "$(grep -c Segredo copy)" = 0
test "$(grep -c 'may be a restriction' warnings)" = 1000
test "$(grep -c 'only the paragraph' warnings)" = 1000

# Both texts are read in two ways here, and each line of the draft has a short quotation.
awk 'BEGIN { for (n = 0; n < 300; n++) printf "— Segredo [o tal] s%d — disse (ontem).\n", n }' > speech
code=0
"$PROGRAM" check speech commented > report 2> warnings || code=$?
test "$code" = 1
test "$(tail -n 1 report)" = "300 problems found."

# Each of these releases has a request below it, whose parenthesis is never closed.
awk 'BEGIN {
  for (n = 0; n < 1000; n++) {
    printf "P: Pergunta %d?\nR: [off] Segredo s%d", n, n
    for (i = 0; i < 145; i++) printf " de p%d", (n * 145 + i) % 5000
    printf ". [on]\n[depois 2020-01-06 on: \"Segredo s%d\"]\n(pediu off de novo [on]\n", n
  }
}' > withdrawn

"$PROGRAM" share withdrawn > copy 2> warnings
test "$(grep -c Pergunta copy)" = 1000
test "$(grep -c Segredo copy)" = 0
test "$(grep -c 'written below it' warnings)" = 1000

# A transcript of 20,000 turns, all off the record, in which one of two sources releases everything
# and then keeps her name off it. The other releases 1,000 answers, one at a time.
awk 'BEGIN {
  print "[fonte: Marta Reis]\n[fonte: João Pires]\n[repórter: Ana Lima]\n[off]"
  for (n = 0; n < 5000; n++) {
    printf "[00:00:01] Ana: Pergunta q%d?\nMarta (00:00:02): Liberado l%d m%d n%d", n, n, n, n
    for (i = 0; i < 40; i++) printf " w%d", n * 40 + i
    printf ".\nJoão: Reservado r%d v%d x%d.\nFalante 4: Segredo s%d t%d u%d.\n", n, n, n, n, n, n
  }
  print "[on]\n[depois 2020-01-06 on, sem nome por Marta: tudo]"
  for (n = 0; n < 1000; n++) printf "[depois 2020-01-07 on por João: resposta \"r%d\"]\n", n
}' > transcript

"$PROGRAM" share transcript > copy 2> warnings
test "$(grep -c '^\[sem nome\] \[nome\] .*Liberado' copy)" = 5000
test "$(grep -c Reservado copy)" = 1000
test "$(grep -c -e Segredo -e Pergunta -e Marta copy)" = 0
test "$(grep -c speaker warnings)" = 5000

"$PROGRAM" terms transcript > terms 2> warnings
test "$(grep -c 'not for attribution' terms)" = 5000

printf 'Liberado l7 m7 n7, diz Reis.\nReservado r7 v7 x7.\nReservado r4999 v4999 x4999.\n' > draft
code=0
"$PROGRAM" check draft transcript > report 2> warnings || code=$?
test "$code" = 1
test "$(tail -n 1 report)" = "2 problems found."

# The same, with a time and a comment in every label. The unknown answers protect both names.
sed -e 's/^\[00:00:01\] Ana:/00:00:01 Ana (insiste):/' \
  -e 's/^Marta (00:00:02):/0:02 - Marta (obs: baixa a voz):/' \
  -e 's/^João:/00:00:03 (rindo) João:/' \
  -e 's/^Falante 4:/00:00:04 João (ou será a Marta):/' transcript > timed

"$PROGRAM" share timed > copy 2> warnings
test "$(grep -c '^\[sem nome\] 0:02 - \[nome\] (obs: baixa a voz): Liberado' copy)" = 5000
test "$(grep -c '^00:00:03 (rindo) \[nome\]: Reservado' copy)" = 1000
test "$(grep -c -e Segredo -e Pergunta -e Marta -e 00:00:01 -e 00:00:04 copy)" = 0
test "$(grep -c speaker warnings)" = 5000

# A gap takes the label of each of these 20,000 turns, and leaves the last words of most.
awk 'BEGIN {
  print "[fonte: Marta Reis]\n[fonte: João Pires]\n[repórter: Ana Lima]\n[off]"
  for (n = 0; n < 5000; n++) {
    printf "Ana: Pergunta q%d?\n0:15Marta: Segredo", n
    for (i = 0; i < 50; i++) printf " w%d", n * 50 + i
    printf ". [on] Liberado. [off]\nJoão: Segredo.\nEle roubou: [on] Ouvido. [off]\n"
  }
  print "[on]\n0:15João: [sem nome] Fim. [com nome]"
}' > gapped

"$PROGRAM" share gapped > copy 2> warnings
test "$(grep -c '^Marta: \[...\] Liberado' copy)" = 5000
test "$(grep -c '^\[desconhecido\]: Ouvido' copy)" = 5000
test "$(grep -c -e Segredo -e Pergunta -e Ana -e João -e roubou copy)" = 0
test "$(tail -n 1 copy)" = '0:15[nome]: [sem nome] Fim. [com nome]'

# Each of these 15,000 turns has a shortened name or a word of a workplace for its label, and 1,000
# releases end inside a number.
awk 'BEGIN {
  print "[fonte: Maria de Fátima da Silva Souza - Secretaria de Educação\ndona Tita]"
  print "[fonte: João Pires / advogado da Alfa]\n[repórter: Ana Lima]\n[off]"
  for (n = 0; n < 5000; n++) {
    printf "Maria da Silva: Liberado l%d (ri muito) m%d", n, n
    for (i = 0; i < 45; i++) printf " w%d", n * 45 + i
    printf ".\nJoão: Custou c%d 1.500.000.\nEducação: Segredo s%d t%d u%d.\n", n, n, n, n
  }
  print "[on]\n[depois 2020-01-06 on por Maria: tudo]"
  for (n = 0; n < 1000; n++) printf "[depois 2020-01-07 on por João: \"c%d 1.500\"]\n", n
}' > shortened

"$PROGRAM" share shortened > copy 2> warnings
test "$(grep -c '^Maria da Silva: Liberado' copy)" = 5000
test "$(grep -c -e Segredo -e Custou copy)" = 0
test "$(grep -c speaker warnings)" = 5000
test "$(grep -c 'inside a number' warnings)" = 1000

# With a mark that can't be read in 5,000 of them, the notes are read in four ways.
sed -e 's/Segredo/Segredo [o tal]/' shortened > unreadable
printf 'Segredo s7 t7 u7.\n\nOu l9 m9 w405 w406.\n' > draft
code=0
"$PROGRAM" check draft unreadable > report 2> warnings || code=$?
test "$code" = 1
test "$(tail -n 1 report)" = "2 problems found."
