h1 { margin: 0.1rem 0 0.3rem; font-size: 2.3rem; line-height: 1.1; outline: none }
