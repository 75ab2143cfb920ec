# Company Filing Calendar

An HTTP service that cuts each client's life into reporting periods, works out their deadlines, and
lists what is due, what was missed and what needs amending.

    stet build
    PARTNER_NAME=pat PARTNER_PASSWORD='a long password' tmp/main
