# Domino Run Designer
A full-screen terminal program for trying out a domino run before you set it up.
