aaaaaaaaaaa
kkkkkakkkkk
gggggbggggg
