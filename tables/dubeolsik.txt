# The standard two-set (Dubeolsik) keyboard, which is built into the program.
# To use other tables, change a copy of this file and pass it to --tables.

# The letter that each key types. A key that isn't here types itself.
key q ㅂ
key w ㅈ
key e ㄷ
key r ㄱ
key t ㅅ
key y ㅛ
key u ㅕ
key i ㅑ
key o ㅐ
key p ㅔ
key a ㅁ
key s ㄴ
key d ㅇ
key f ㄹ
key g ㅎ
key h ㅗ
key j ㅓ
key k ㅏ
key l ㅣ
key z ㅋ
key x ㅌ
key c ㅊ
key v ㅍ
key b ㅠ
key n ㅜ
key m ㅡ

# With Shift, seven keys type another letter, and the rest type the same one.
key Q ㅃ
key W ㅉ
key E ㄸ
key R ㄲ
key T ㅆ
key Y ㅛ
key U ㅕ
key I ㅑ
key O ㅒ
key P ㅖ
key A ㅁ
key S ㄴ
key D ㅇ
key F ㄹ
key G ㅎ
key H ㅗ
key J ㅓ
key K ㅏ
key L ㅣ
key Z ㅋ
key X ㅌ
key C ㅊ
key V ㅍ
key B ㅠ
key N ㅜ
key M ㅡ

# A combination gives what's there, the letter that's typed next, and what the two become.
# This keyboard doubles a consonant by Shift, so it has no line such as "opening ㄱ ㄱ ㄲ".
vowel ㅗ ㅏ ㅘ
vowel ㅗ ㅐ ㅙ
vowel ㅗ ㅣ ㅚ
vowel ㅜ ㅓ ㅝ
vowel ㅜ ㅔ ㅞ
vowel ㅜ ㅣ ㅟ
vowel ㅡ ㅣ ㅢ

ending ㄱ ㅅ ㄳ
ending ㄴ ㅈ ㄵ
ending ㄴ ㅎ ㄶ
ending ㄹ ㄱ ㄺ
ending ㄹ ㅁ ㄻ
ending ㄹ ㅂ ㄼ
ending ㄹ ㅅ ㄽ
ending ㄹ ㅌ ㄾ
ending ㄹ ㅍ ㄿ
ending ㄹ ㅎ ㅀ
ending ㅂ ㅅ ㅄ
