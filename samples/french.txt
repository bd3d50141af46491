Title: Au village
# These are too tangled for one card.

Le chien court = The dog runs
Le chien court vite = The dog runs fast
Le chien mange = The dog eats
Le chien mange du poisson = The dog eats fish
Le chien dort = The dog sleeps
Le renard court = The fox runs
Le renard court vite = The fox runs fast
Le renard mange = The fox eats
Le renard mange du poisson = The fox eats fish
Le renard dort = The fox sleeps
La fille court = The girl runs
La fille mange du poisson = The girl eats fish
La fille mange du pain = The girl eats bread
La fille chante = The girl sings
La fille lit un livre = The girl reads a book
Le garçon court vite = The boy runs fast
Le garçon mange du pain = The boy eats bread
Le garçon chante = The boy sings
Le garçon lit un livre = The boy reads a book
Le garçon dort = The boy sleeps
Le corbeau vole = The raven flies
Le corbeau chante = The raven sings
Le corbeau mange du pain = The raven eats bread
Le corbeau mange du poisson = The raven eats fish
