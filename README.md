# combinado

Works out what a source allowed, from the marks in interview notes, and checks a draft against it.
