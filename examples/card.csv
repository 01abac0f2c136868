slot,price,chance,available
Headline,50,80%,2
Middle,32.50,55%,3
Footer,14,25%,10
