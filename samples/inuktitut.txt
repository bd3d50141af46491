Title: ᖃᓄᐃᓕᐅᖅᐱᑦ? What are you doing?
# A sample of the format. Have a fluent speaker check it before it's used in class.

Topic: The present
# The ending begins with ᔪ after a vowel, and with ᑐ after a consonant.
ᓂᕆ|ᔪᖓ = I am eating.
ᓂᕆ|ᔪᑎᑦ = You are eating.
ᓂᕆ|ᔪᒍᑦ = We are eating.
ᐊᓂ|ᔪᖓ = I am going out.
ᐊᓂ|ᔪᑎᑦ = You are going out.
ᐊᓂ|ᔪᒍᑦ = We are going out.
ᐱᓱᒃ|ᑐᖓ = I am walking.
ᐱᓱᒃ|ᑐᑎᑦ = You are walking.
ᐱᓱᒃ|ᑐᒍᑦ = We are walking.
ᓯᓂᒃ|ᑐᖓ = I am sleeping.
ᓯᓂᒃ|ᑐᑎᑦ = You are sleeping.
ᓯᓂᒃ|ᑐᒍᑦ = We are sleeping.

Topic: Past and future
ᓂᕆ|ᓚᐅᖅ|ᑐᖓ = I ate.
ᓂᕆ|ᓚᐅᖅ|ᑐᑎᑦ = You ate.
ᓂᕆ|ᓚᐅᖅ|ᑐᒍᑦ = We ate.
ᓂᕆ|ᓂᐊᖅ|ᑐᖓ = I will eat.
ᓂᕆ|ᓂᐊᖅ|ᑐᑎᑦ = You will eat.
ᓂᕆ|ᓂᐊᖅ|ᑐᒍᑦ = We will eat.
ᐊᓂ|ᓚᐅᖅ|ᑐᖓ = I went out.
ᐊᓂ|ᓚᐅᖅ|ᑐᑎᑦ = You went out.
ᐊᓂ|ᓚᐅᖅ|ᑐᒍᑦ = We went out.
ᐊᓂ|ᓂᐊᖅ|ᑐᖓ = I will go out.
ᐊᓂ|ᓂᐊᖅ|ᑐᑎᑦ = You will go out.
ᐊᓂ|ᓂᐊᖅ|ᑐᒍᑦ = We will go out.

Topic: ᐆᒪᔪᑦ Animals
ᑐᒃᑐ|ᒥᒃ ᑕᑯ|ᔪᖓ = I see a caribou.
ᑐᒃᑐ|ᒥᒃ ᑕᑯ|ᔪᑎᑦ = You see a caribou.
ᑐᒃᑐ|ᒥᒃ ᑕᑯ|ᔪᒍᑦ = We see a caribou.
ᓇᓄᕐ|ᒥᒃ ᑕᑯ|ᔪᖓ = I see a polar bear.
ᓇᓄᕐ|ᒥᒃ ᑕᑯ|ᔪᑎᑦ = You see a polar bear.
ᓇᓄᕐ|ᒥᒃ ᑕᑯ|ᔪᒍᑦ = We see a polar bear.
ᓇᑦᑎᕐ|ᒥᒃ ᑕᑯ|ᔪᖓ = I see a seal.
ᓇᑦᑎᕐ|ᒥᒃ ᑕᑯ|ᔪᑎᑦ = You see a seal.
ᓇᑦᑎᕐ|ᒥᒃ ᑕᑯ|ᔪᒍᑦ = We see a seal.

# Meanings serve every topic.
Meaning: ᓂᕆ = eat
Meaning: ᐊᓂ = go out
Meaning: ᐱᓱᒃ = walk
Meaning: ᓯᓂᒃ = sleep
Meaning: ᑕᑯ = see
Meaning: ᑐᒃᑐ = caribou
Meaning: ᓇᓄᕐ = polar bear
Meaning: ᓇᑦᑎᕐ = seal
Meaning: |ᒥᒃ = a (object)
Meaning: |ᓚᐅᖅ = past
Meaning: |ᓂᐊᖅ = future
Meaning: |ᔪᖓ = I
Meaning: |ᔪᑎᑦ = you
Meaning: |ᔪᒍᑦ = we
Meaning: |ᑐᖓ = I
Meaning: |ᑐᑎᑦ = you
Meaning: |ᑐᒍᑦ = we
