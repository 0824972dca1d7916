# Spines of a Boxed Set

A full-screen terminal program for planning collected works whose spines form one picture.
