# Script Against Speech Balloons

`balloons` checks a manga's lettering against its script.
