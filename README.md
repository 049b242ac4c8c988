# Rice Cross Registration
A full-screen terminal form for rice breeders. So far it keeps a collection of lines and their
nicknames.
