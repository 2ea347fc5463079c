// An editable ground surface, made of survey points and breaklines.
