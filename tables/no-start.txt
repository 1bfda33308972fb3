# The characters that can't begin a column. Spaces and line breaks between them don't matter.
# The middle dot ・ is left out, since notices begin list items with it.

# Stops and closing brackets
、。，．：；！？‼⁇⁈⁉
）］｝〕】〗〙〉》」』〟’”
,.:;!?)]}｡､｣

# Marks that lengthen or repeat what comes before
ー〜～々〻ゝゞヽヾ゛゜ｰ

# Small kana
ぁぃぅぇぉっゃゅょゎゕゖ
ァィゥェォッャュョヮヵヶ
ｧｨｩｪｫｯｬｭｮ
