{
  "stands": {
    "D1": {
      "Egmont [H] Cello.pdf": {
        "handed_out": [
          "a8a4b94593e62a1c8448d1e33120906d5651504d451a5d543e01363b3f2960a4"
        ],
        "found_marked": [
          "cba06b5736faf67e54b07b561eae94395e774c517a7d910a54369e1263ccfbd4"
        ],
        "players": [
          "Ann"
        ],
        "original": "a8a4b94593e62a1c8448d1e33120906d5651504d451a5d543e01363b3f2960a4",
        "bowings": [],
        "set_aside": {
          "cba06b5736faf67e54b07b561eae94395e774c517a7d910a54369e1263ccfbd4": {
            "players": [
              "Ann"
            ],
            "original": "a8a4b94593e62a1c8448d1e33120906d5651504d451a5d543e01363b3f2960a4",
            "bowings": []
          }
        },
        "in_folder": {
          "01 Egmont [H] Cello.pdf": {
            "players": [
              "Ann"
            ],
            "original": "a8a4b94593e62a1c8448d1e33120906d5651504d451a5d543e01363b3f2960a4",
            "bowings": []
          }
        }
      }
    },
    "D2": {
      "Egmont [H] Cello.pdf": {
        "handed_out": [
          "a8a4b94593e62a1c8448d1e33120906d5651504d451a5d543e01363b3f2960a4"
        ],
        "found_marked": [
          "9a548daa71736d81709c1b247d454f80b7a963d33734bbfffd0f8bd03b43f03d",
          "02842aa11242a8532a5501cab0bb7be0490b5ab3991e528d3ece1fb8bb56fc3e"
        ],
        "players": [
          "Ann"
        ],
        "original": "a8a4b94593e62a1c8448d1e33120906d5651504d451a5d543e01363b3f2960a4",
        "bowings": [
          "9a548daa71736d81709c1b247d454f80b7a963d33734bbfffd0f8bd03b43f03d"
        ],
        "set_aside": {
          "02842aa11242a8532a5501cab0bb7be0490b5ab3991e528d3ece1fb8bb56fc3e": {
            "players": [
              "Ann"
            ],
            "original": "a8a4b94593e62a1c8448d1e33120906d5651504d451a5d543e01363b3f2960a4",
            "bowings": [
              "9a548daa71736d81709c1b247d454f80b7a963d33734bbfffd0f8bd03b43f03d"
            ]
          }
        },
        "in_folder": {
          "01 Egmont [H] Cello.pdf": {
            "players": [
              "Ann"
            ],
            "original": "a8a4b94593e62a1c8448d1e33120906d5651504d451a5d543e01363b3f2960a4",
            "bowings": [
              "9a548daa71736d81709c1b247d454f80b7a963d33734bbfffd0f8bd03b43f03d"
            ]
          }
        }
      },
      "Bolero [H] Cello.pdf": {
        "handed_out": [
          "b386df35cbc91ccbed0e998e1457555adb41fd58523af4f172e4a2ac2b641282"
        ],
        "found_marked": [],
        "players": [
          "Ann"
        ],
        "original": "b386df35cbc91ccbed0e998e1457555adb41fd58523af4f172e4a2ac2b641282",
        "bowings": [],
        "set_aside": {},
        "in_folder": {
          "01 Bolero [H] Cello.pdf": {
            "players": [
              "Ann"
            ],
            "original": "b386df35cbc91ccbed0e998e1457555adb41fd58523af4f172e4a2ac2b641282",
            "bowings": []
          }
        }
      }
    }
  },
  "bowings": [
    [
      {
        "file": {
          "piece": "Egmont",
          "edition": "H",
          "name": "Cello.pdf"
        },
        "section": {
          "instrument": "Cello",
          "chair": 1
        }
      },
      {
        "fingerprint": "9a548daa71736d81709c1b247d454f80b7a963d33734bbfffd0f8bd03b43f03d",
        "made_on": "a8a4b94593e62a1c8448d1e33120906d5651504d451a5d543e01363b3f2960a4",
        "leaders": [
          "Ann"
        ]
      }
    ]
  ],
  "timeline": {
    "now": 6,
    "set_aside": {
      "D1": {
        "01 Egmont [H] Cello.pdf": 3
      }
    },
    "in_folder": {
      "D1": {
        "Egmont [H] Cello.pdf": 3
      },
      "D2": {
        "Egmont [H] Cello.pdf": 5,
        "Bolero [H] Cello.pdf": 6
      }
    }
  }
}