thing,words,against
stream,beck/bek,brook
stream,burn,
