// The speakers of the tests' transcripts. Marta has a particle, a nickname and a job, and shares a
// surname with João, so that these three can show most of the rules on names.
pub const marta = "[fonte: Marta da Silva, Tita, diretora de compras]"
pub const joao = "[fonte: João Silva Pires]"
pub const ana = "[repórter: Ana Lima]"

// Each of these is the first line of a transcript.
pub const one_source = "{marta}{ana}\n"
pub const two_sources = "{marta}{joao}{ana}\n"
