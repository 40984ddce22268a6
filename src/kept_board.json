{"terms":{"usual_rest":600,"threshold":960},"terminals":[{"name":"Carlin","crews":[]}],"last_called":[],"line_count":9,"unsent":[],"was_behind":true,"calls":[{"source":{"made":{"number":1,"crew":{"number":1,"name":"Pat Huxley","arrived":29986981,"rest":600},"station":"Elko","called":29988480,"threshold":960,"pay":539}},"is_taken_back":true,"renamed_to":"Carlin","is_detached":true},{"source":{"made":{"number":3,"crew":{"number":1,"name":"Pat Huxley","arrived":29986981,"rest":600},"station":"Carlin","called":29988480,"threshold":960,"pay":539}},"is_taken_back":false,"is_detached":true},{"source":{"made":{"number":4,"crew":{"number":2,"name":"Cy Young","arrived":29986982,"rest":600},"station":"Carlin","called":29988480,"threshold":960,"pay":538}},"is_taken_back":false,"is_detached":true},{"source":{"made":{"number":5,"crew":{"number":3,"name":"Ada King","arrived":29986983,"rest":600},"station":"Carlin","called":29988480,"threshold":960,"pay":537}},"is_taken_back":false,"is_detached":true},{"source":{"missed":{"number":9,"crew":8}},"is_taken_back":false,"is_detached":false}]}