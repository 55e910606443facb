{
  "stands": {
    "D1": {
      "Egmont [H] Cello.pdf": {
        "handed_out": [
          "a8a4b94593e62a1c8448d1e33120906d5651504d451a5d543e01363b3f2960a4"
        ],
        "found_marked": [],
        "players": [
          "Ann"
        ]
      }
    },
    "D2": {
      "Egmont [H] Cello.pdf": {
        "handed_out": [
          "a8a4b94593e62a1c8448d1e33120906d5651504d451a5d543e01363b3f2960a4"
        ],
        "found_marked": [],
        "players": [
          "Bob"
        ]
      }
    }
  }
}