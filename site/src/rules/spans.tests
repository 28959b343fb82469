expect runs([]) == []
expect runs([false, false]) == []
expect runs([true, true, false, true]) == [Span { from: 0, to: 2 }, Span { from: 3, to: 4 }]
