expect runs([]) == []
expect runs([false, false]) == []
expect runs([true, true, false, true]) == [Span { from: 0, to: 2 }, Span { from: 3, to: 4 }]
expect pieces(4, 4) == [Span { from: 0, to: 4 }]
expect pieces(5, 4) == [Span { from: 0, to: 4 }, Span { from: 4, to: 5 }]
