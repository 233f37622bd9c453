{
  "facts": [
    "met_ferryman",
    "has_coin",
    "knows_name"
  ],
  "passages": [
    {
      "name": "dock",
      "steps": [
        {
          "type": "say",
          "id": "L0001",
          "speaker": "Ferryman",
          "text": "You're not on my list.",
          "when": [
            {
              "fact": "met_ferryman",
              "value": false
            }
          ]
        },
        {
          "type": "say",
          "id": "L0002",
          "speaker": "Ferryman",
          "text": "You again.",
          "when": [
            {
              "fact": "met_ferryman",
              "value": true
            }
          ]
        },
        {
          "type": "set",
          "fact": "met_ferryman",
          "value": true,
          "when": []
        },
        {
          "type": "say",
          "id": "L0003",
          "speaker": "Ferryman",
          "text": "One coin to cross.",
          "when": []
        },
        {
          "type": "choice",
          "id": "L0004",
          "text": "Here's your coin.",
          "to": "crossing",
          "when": [
            {
              "fact": "has_coin",
              "value": true
            }
          ]
        },
        {
          "type": "choice",
          "id": "L0005",
          "text": "Maren sends her love, Osk.",
          "to": "moved",
          "when": [
            {
              "fact": "knows_name",
              "value": true
            }
          ]
        },
        {
          "type": "choice",
          "id": "L0006",
          "text": "I'll look for one.",
          "to": "reeds",
          "when": [
            {
              "fact": "has_coin",
              "value": false
            }
          ]
        },
        {
          "type": "choice",
          "id": "L0007",
          "text": "I'll ask at the inn.",
          "to": "inn",
          "when": []
        }
      ]
    },
    {
      "name": "reeds",
      "steps": [
        {
          "type": "say",
          "id": "L0008",
          "speaker": "Narrator",
          "text": "Something glints in the mud.",
          "when": []
        },
        {
          "type": "set",
          "fact": "has_coin",
          "value": true,
          "when": []
        },
        {
          "type": "jump",
          "to": "dock",
          "when": []
        }
      ]
    },
    {
      "name": "inn",
      "steps": [
        {
          "type": "say",
          "id": "L0009",
          "speaker": "Maren",
          "text": "If you see my brother Osk, tell him I kept his room.",
          "when": []
        },
        {
          "type": "set",
          "fact": "knows_name",
          "value": true,
          "when": []
        },
        {
          "type": "choice",
          "id": "L0010",
          "text": "I will.",
          "to": "dock",
          "when": []
        },
        {
          "type": "choice",
          "id": "L0011",
          "text": "What's in the cellar?",
          "to": "cellar",
          "when": []
        }
      ]
    },
    {
      "name": "cellar",
      "steps": [
        {
          "type": "say",
          "id": "L0012",
          "speaker": "Maren",
          "text": "Nothing that's finished yet.",
          "when": []
        }
      ]
    },
    {
      "name": "moved",
      "steps": [
        {
          "type": "say",
          "id": "L0013",
          "speaker": "Ferryman",
          "text": "Nobody has called me that in years. Get in.",
          "when": []
        },
        {
          "type": "say",
          "id": "L0014",
          "speaker": "Ferryman",
          "text": "And who are you, anyway?",
          "when": [
            {
              "fact": "met_ferryman",
              "value": false
            }
          ]
        },
        {
          "type": "jump",
          "to": "crossing",
          "when": []
        }
      ]
    },
    {
      "name": "crossing",
      "steps": [
        {
          "type": "say",
          "id": "L0015",
          "speaker": "Narrator",
          "text": "The far bank comes out of the fog.",
          "when": []
        },
        {
          "type": "say",
          "id": "L0016",
          "speaker": "Ferryman",
          "text": "Did she really keep the room?",
          "when": [
            {
              "fact": "knows_name",
              "value": true
            }
          ]
        },
        {
          "type": "jump",
          "to": "END",
          "when": []
        }
      ]
    }
  ]
}
