# tategaki

Converts Japanese notices between vertical columns and editable horizontal text.
