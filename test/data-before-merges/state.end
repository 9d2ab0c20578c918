
53298529 5171 13 2 2841
