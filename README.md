# bases

Arithmetic on integers in negative bases, signed digits, factorial places and Fibonacci places.
