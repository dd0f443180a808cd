[fonte: Marta Figueiredo, diretora de compras]
Entrevista com Marta Figueiredo, 5 de janeiro.

P: Quando a merenda começou a faltar?
R: Em março. Doze escolas ficaram sem arroz.

P: Quem fiscalizava as entregas?
R: [sem nome] Ninguém conferia as notas fiscais. [com nome]

P: E o contrato?
R: [off] O dono da empresa é cunhado do secretário. O preço dobrou em um ano. [on]

P: A senhora pretende ficar no cargo?
R: Vou pedir demissão depois do carnaval.

[depois 2027-01-06 off: resposta "pedir demissão"]
[depois 2027-01-07 on: "O preço dobrou em um ano."]
